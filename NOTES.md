# Notes

## Open questions for the owner
SPEC.md is silent on these. Each says what the server does today.
- **Where do the photographs live?** The server keeps a link to each, and not the picture. The visitor's app uploads it elsewhere, and nobody reviews a link before the families get it.
- **Who may take part?** Staff enroll each family and visitor. If anyone could sign up, one person could pose as the two visitors who can't find a grave.
- **What if a path closes during a walk?** The server stops giving out that walk's directions, and says so when the visitor next confirms a stop. It doesn't plan a detour.
- **How long may a silent visitor keep their stops?** For their time limit and one hour more.

## Rules that must always hold
1. My walk, with its stops and the way back to my gate, fits the time that I gave.
2. I'm never sent along a closed path, or over steps if I asked for a step-free route.
3. My walk includes the oldest request that I could reach in my time.
4. A grave is visited once for all the families who asked: it's on one walk at a time, once, and one photograph answers them all.
5. My request is never lost. Until it's answered or I cancel it, it keeps its place in the queue, even if a walk is left unfinished or the server crashes.
6. A grave goes to staff when two different visitors can't find it, and no sooner. Nobody else is sent there until staff have dealt with it.
7. Only I and the staff can see my requests, only I can confirm my stops, and only staff can change the map.
