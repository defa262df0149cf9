# Notes

## Open questions for the owner
SPEC.md is silent on these. Each says what the server does today.
- **Where do the photographs live?** The server keeps a link to each, and not the picture. The visitor's app uploads it elsewhere, and nobody reviews a link before the families get it. Any text passes for one, even `javascript:…`. Staff can't replace it, or see which visitor sent it.
- **Who may take part?** Staff enroll each family and visitor. If anyone could sign up, one person could pose as the two visitors who can't find a grave.
- **What if a path closes during a walk?** The server stops giving out that walk's directions, and says so when the visitor next confirms a stop. It doesn't plan a detour.
- **Should a harmless correction block a walk?** It does today. If staff move a grave that a visitor has just reported missing, or take a second off a path, that visitor can't fetch the rest of their directions or the way back. The alternative is to check only what's left of the walk, and to show the new times if they fit.
- **How long may a silent visitor keep their stops?** For their time limit and one hour more. They can `END` and take the same stops again without limit. Staff can't answer those graves meanwhile, and no listing says whom to revoke.
- **What if no second visitor comes?** A grave that one visitor missed is never offered to them again, and staff see it as plain `waiting`. With only one visitor it waits for ever. The alternative is to list single misses for staff.
- **May a family learn that somebody else asked for a grave?** It can today, from `on_walk`, `with_staff` and `ERR full`, and its ids count everyone's requests. It never learns who. README.md has the details. Hiding these would take ids that aren't in order, and one status for every open request.

## Rules that must always hold
1. My walk, with its stops and the way back to my gate, fits the time that I gave.
2. I'm never sent along a closed path, or over steps if I asked for a step-free route.
3. My walk includes the oldest request that I could reach in my time.
4. A grave is visited once for all the families who asked: it's on one walk at a time, once, and one photograph answers them all.
5. My request is never lost. Until it's answered or I cancel it, it keeps its place in the queue, even if a walk is left unfinished or the server crashes.
6. A grave goes to staff when two different visitors can't find it, and no sooner. Nobody else is sent there until staff have dealt with it.
7. Only I and the staff can see my requests, only I can confirm my stops, and only staff can change the map.

## Other rules
- A request is within reach if a trip to its grave alone, with the stop and the way back, fits the visitor's limit. One that's out of reach keeps its place, and holds up nobody.
- A walk's spare time goes first to the graves that are least out of the way to its oldest request, and among equals to the older. The order of the stops is good, but not always the quickest.
- A grave is as old as its oldest open request. Asking again for a grave while the first request is open returns that request. Asking after an answer makes a new one.
- A family that asks for a grave while it's on a walk gets that walk's photograph. Canceling a request doesn't take its stop off a walk.
- A visitor has one walk at a time. A new one is refused while it has unfinished stops.
- A stop is confirmed once, in any order, and not after its walk has ended or expired. An expired walk is removed within seconds, or once the server can save again. Until then it keeps its stops, and `ROUTE` lists it.
- A visitor isn't sent back to a grave that they couldn't find. Its misses are forgotten when it's photographed, answered or requeued, but not when its place is corrected or its requests are canceled.
- A walk is blocked if its gate is shut, one of its paths is closed, one of its paths or graves is moved or given another time, or it's step-free and gains steps. That goes even for a part that's been walked. Its stops can still be confirmed.
- Staff can answer any grave that isn't an unfinished stop on a walk. Revoking a visitor ends their walk. A revoked family's requests stay in the queue.
- A connection whose token has been revoked or replaced is closed at its next line, whatever that is. `REISSUE` also lets a revoked account back in.
- Correcting a closed path leaves it closed. Nothing is removed from the map, and an account's name is never given out again.
- A description, a reason or a link is refused if it has a control character, or a mark that changes the direction of text, as pasted Hebrew or Arabic may.
- The quotas are 10,000 places, 30,000 paths and 500,000 graves; 100,000 open requests, with 500 for a family and 10,000 for a grave; 100 stops on a walk; 20 `WALK`s a minute for a visitor; 64 connections at once for a family's or a visitor's token; and 1,000 bytes for a description, a reason or a link.
