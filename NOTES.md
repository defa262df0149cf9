# Notes

## Open questions for the owner
None.

## Rules that must always hold
1. The directions that I'm shown, with their stops and the way to my gate, fit the time that I gave.
2. I'm never sent along a path that's closed or that I've reported, or over steps if I asked for a step-free route.
3. The walk that `WALK` gives me includes the oldest request that I could reach in my time, leaving out the graves that I've skipped. `REPLAN` never adds a grave.
4. If I can get to a gate, `REPLAN` never leaves me stranded. It gives directions from where I stand, or tells me how long I need.
5. A grave is visited once for all the families who asked: it's on one walk at a time, once, and one photograph answers them all.
6. My request is never lost. Until it's answered or I cancel it, it keeps its place in the queue, even if a walk is left unfinished, a stop is handed back, a miss is taken back or the server crashes. Only staff's `RECALL` of that very link changes my answer, and my request then has its old place.
7. A grave goes to staff when two different visitors can't find it, and no sooner. Nobody else is sent there until staff have dealt with it. A stop that I hand back or a miss that I take back doesn't count against the grave, and I can never take back somebody else's miss.
8. I can't confirm a stop while its grave isn't where my directions stop for it. Once I've confirmed it, correcting that grave never costs me my directions.
9. My report never changes the map or blocks another visitor's walk, and my skip never keeps a grave from them.
10. Only I and the staff can see my requests, and only I can confirm my stops. Only staff can change the map or list the reports.
11. Everything that an earlier version of the server saved still opens, with its walks, misses and links.

## Other rules
README.md has the protocol. These are the rules that it doesn't give.

**Accounts and the map**
- `REISSUE` lets a revoked account back in. An account's name is never given out again.
- A connection whose token has been revoked or replaced is closed at its next line, whatever that is.
- Revoking a visitor ends their walk. A revoked family's requests stay in the queue, and `RECALL` reopens theirs too.
- Nothing is removed from the map.

**Requests**
- Asking again for a grave while the first request is open returns that request. Asking after an answer makes a new one.
- A family that asks for a grave while it's on a walk gets that walk's photograph. Canceling a request doesn't take its stop off a walk, until the visitor sends `REPLAN`.
- The server doesn't keep the picture itself, or record who sent its link.
- `RECALL` doesn't remember the link. It can be sent as an answer again, and a request that was left with it is reopened only by a later `RECALL`.

**Planning a walk**
- A grave is as old as its oldest open request. It's within reach if a trip to it alone, with the stop and the way back, fits the visitor's limit. One that's out of reach keeps its place, and holds up nobody.
- A new walk's spare time goes first to the graves that are least out of the way to its oldest request, and among equals to the older. The order of the stops is good, but not always the quickest.
- When `REPLAN` has to choose another gate, ties go by name, and that gate stays the walk's even if the first reopens. Steps count as cutting off a step-free walk.
- `ERR late n` is about the gate that `REPLAN` would end at, even when another is near enough, since the walk's gate is where the visitor left their car. n is the true number, even over 86,400.
- `REPLAN` keeps the wanted stops in their present order if they all fit in it, by the quickest ways. Otherwise it tries them oldest first, and puts each that fits where it adds the least time, the earliest among equals. Confirmed stops leave the directions.

**During a walk**
- A visitor has one walk at a time. They may `END` it and take the same stops again.
- A stop is confirmed once, unless `UNDO` reopens it, and stops are confirmed in any order.
- A confirmed stop keeps its time even if that puts the walk over its limit, but its description is today's. One that was confirmed before the server saved such times keeps its planned time.
- A walk is blocked while its times add up to more than its limit, its gate is shut, one of its paths is closed, moved or reported by its visitor (even one that's been walked), it's step-free and has steps, or an unfinished stop has moved. Its stops can still be confirmed, skipped and reopened, its expiry stays the same, and no detour is planned until the visitor sends `REPLAN`.
- An expired walk is removed within seconds, or once the server can save again. Until then it keeps its stops, and `ROUTE` and `WALKS` list it, but its skips no longer count.

**Skips, misses and reports**
- A skip is of the grave, so it outlasts a correction, a `REQUEUE`, an answer and a new request. It doesn't put off the walk's expiry. A skip from before the server saved them doesn't count.
- A grave's misses stay when its place is corrected or its requests are canceled.
- `UNDO` works after the last stop, after the grave's requests have been canceled, and even if it blocks the walk.
- Repeating a report or reporting a closed path saves nothing, and gets `OK` even at the quota.

**Text and quotas**
- A tab, a carriage return or a form feed between words counts as a space, and any run of those and spaces is saved as one space.
- A description, a reason or a link is refused if it has any other control character, a line or paragraph separator, or a character that changes the direction of text. But a description or a reason may have the marks U+200E, U+200F and U+061C, as pasted Hebrew and Arabic do, and they're given back unchanged.
- The quotas are 10,000 places, 30,000 paths and 500,000 graves; 100,000 open requests, with 500 for a family and 10,000 for a grave; 100 stops on a walk; 100 reports, and 20 `WALK`s and `REPLAN`s together a minute, for a visitor; and 1,000 bytes for a description, a reason or a link.
