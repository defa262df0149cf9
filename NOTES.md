# Notes

## Open questions for the owner
None.

## Rules that must always hold
1. The directions that I'm shown, with their stops and the way back to my gate, fit the time that I gave.
2. I'm never sent along a path that's closed or that I've reported, or over steps if I asked for a step-free route.
3. The walk that `WALK` gives me includes the oldest request that I could reach in my time, leaving out the graves that I've skipped. `REPLAN` never adds a grave.
4. A grave is visited once for all the families who asked: it's on one walk at a time, once, and one photograph answers them all.
5. My request is never lost. Until it's answered or I cancel it, it keeps its place in the queue, even if a walk is left unfinished or the server crashes.
6. A grave goes to staff when two different visitors can't find it, and no sooner. Nobody else is sent there until staff have dealt with it.
7. Only I and the staff can see my requests, only I can confirm my stops, and only staff can change the map.
8. Correcting a grave that I've already confirmed never costs me my directions.
9. Everything that an earlier version of the server saved still opens, with its walks, misses and links.
10. If I can get to a gate, `REPLAN` never leaves me stranded. It tells me how long I need, or gives directions from where I stand that fit my time, with no closed or reported path, nor steps if I asked for none.
11. A stop that I hand back keeps its place in the queue, and never counts as a miss.
12. My report never changes the map or blocks another's walk, and only staff can list it.
13. A miss that I've taken back no longer counts against the grave, and I can never take back somebody else's.
14. `UNDO` never changes an answer, or a request's place in the queue.
15. Only staff's `RECALL` of that very link takes away my answer, and my request then has its old place in the queue.
16. I can't confirm a stop while its grave isn't where my directions stop for it.
17. My skip never keeps a grave from another visitor.

## Other rules
- Staff enroll every family and visitor. Nobody can sign up.
- The server keeps a link to a photograph, and not the picture. An answer is final, unless staff `RECALL` its link, and who sent it isn't recorded.
- `RECALL` doesn't remember the link. It can be sent as an answer again, and a request that was left with it is reopened only by a later `RECALL`.
- A family may learn that somebody else asked for a grave, but never who.
- A request is within reach if a trip to its grave alone, with the stop and the way back, fits the visitor's limit. One that's out of reach keeps its place, and holds up nobody.
- A new walk's spare time goes first to the graves that are least out of the way to its oldest request, and among equals to the older. The order of the stops is good, but not always the quickest.
- A grave is as old as its oldest open request. Asking again for a grave while the first request is open returns that request. Asking after an answer makes a new one.
- A family that asks for a grave while it's on a walk gets that walk's photograph. Canceling a request doesn't take its stop off a walk, until the visitor sends `REPLAN`.
- A visitor has one walk at a time. A new one is refused while it has unfinished stops. They keep those for their time limit and one hour more, and may `END` and take the same stops again. Each `REPLAN` starts that time afresh.
- `REPLAN` ends at the walk's gate, or if that's shut or cut off, at the one that's quickest to reach, with ties by name. That gate stays the walk's even if the first reopens. Steps count as cutting off a step-free walk.
- `ERR late n` is about the gate that `REPLAN` would end at, even when another is near enough, since the walk's gate is where the visitor left their car. n is the true number, even over 86,400.
- `REPLAN` drops the unfinished stops that nobody is waiting for. It keeps the rest if they all fit in their present order, by the quickest ways. Otherwise it tries them oldest first, and puts each that fits where it adds the least time, the earliest among equals. Confirmed stops keep their answers and misses, and leave the directions.
- `SKIP` leaves the paths and the expiry as they were. A skip is of the grave, so it outlasts a correction, a `REQUEUE`, an answer and a new request. It ends at the moment that the visitor's walk expires, even if that walk hasn't been removed. A skip from before the server saved them doesn't count.
- `UNDO` makes a missed stop unfinished again, in its old position, and leaves the paths, the limit and the expiry as they were. The stop then counts at today's place and time, even if that blocks the walk. It works on a blocked walk, after the last stop and after the grave's requests have been canceled, and isn't among the 20 `WALK`s a minute.
- `UNDO` is refused while the grave is with staff or on somebody else's walk, and the misses stay. A second visitor who taps the wrong button has to ask staff to `REQUEUE` it.
- A stop is confirmed once, unless `UNDO` reopens it. Stops are confirmed in any order, and not after they have left the directions, or their walk has ended or expired. An expired walk is removed within seconds, or once the server can save again. Until then it keeps its stops, and `ROUTE` and `WALKS` list it.
- A visitor isn't sent back to a grave that they couldn't find, unless they've taken that miss back. Its misses are forgotten when it's photographed, answered or requeued, but not when its place is corrected or its requests are canceled.
- A walk's paths and unfinished stops count at today's times. Until a `REPLAN` or its `UNDO`, a confirmed stop keeps its place in the directions, and the time that its grave had when it was confirmed, even if that time puts the walk over its limit. Its description is today's. A stop that was confirmed before the server saved such times keeps its planned one.
- A walk is blocked while those times add up to more than its limit, its gate is shut, one of its paths is closed, moved or reported by its visitor (even one that's been walked), it's step-free and has steps, or an unfinished stop has moved. Its stops can still be skipped, and confirmed unless they've moved, its expiry stays the same, and no detour is planned until the visitor sends `REPLAN`.
- A report lasts until its visitor sends `RETRACT`, or staff send `CLOSE` or `OPEN` for its path. It outlasts a walk, a correction to the path and `REVOKE`. Repeating a report or reporting a closed path saves nothing, and gets `OK` even at the quota.
- Staff can answer any grave that isn't an unfinished stop on a walk. Revoking a visitor ends their walk. A revoked family's requests stay in the queue, and `RECALL` reopens theirs too.
- A connection whose token has been revoked or replaced is closed at its next line, whatever that is. `REISSUE` also lets a revoked account back in.
- Correcting a closed path leaves it closed. Nothing is removed from the map, and an account's name is never given out again.
- A tab, a carriage return or a form feed between words counts as a space, and any run of those and spaces is saved as one space.
- A description, a reason or a link is refused if it has any other control character, a line or paragraph separator, or a character that changes the direction of text. But a description or a reason may have the marks U+200E, U+200F and U+061C, as pasted Hebrew and Arabic do, and they're given back unchanged.
- The quotas are 10,000 places, 30,000 paths and 500,000 graves; 100,000 open requests, with 500 for a family and 10,000 for a grave; 100 stops on a walk; 100 reports, and 20 `WALK`s and `REPLAN`s together a minute, for a visitor; 64 connections at once for a family's or a visitor's token; and 1,000 bytes for a description, a reason or a link.
