# Reviews

## 2027-01-07, at b5db66a
**No bug found.**

### What was tried, on the built server
- About 340,000 random commands on 489 small maps, with ties, parallel paths, corrections, revoked tokens and `kill -9`. The replies, directions and listings all agreed with a separate model of README.md and NOTES.md, including the choice and order of stops.
- 300 races of `UNDO`, another visitor's `WALK` and `DELIVER`. Exactly one won each time.
- 15 kills and shutdowns under 20 writers, which lost none of 331,589 confirmed writes. Also a disk that refused writes and then recovered, a second server on the same folder, a linked folder, damaged files and both folders of old data.
- Expiry on the real clock, after a restart and after `REPLAN`s that moved it earlier and later, and the ten idle minutes.
- Strangers, 600 bad tokens, a 65th connection, a 21st `WALK`, a flood of listings, a line that's cut off, the edges of lines, names and numbers, and odd Unicode.
- Directions of 85,000 lines with the longest names, and 150 `WALK`s at once with the places, paths and open requests at their quotas.

### For the owner to decide
Each of these was seen, and could hurt a user. None is counted as a bug, since README.md or NOTES.md allows it, or it's the server library's way. The worst are first.

1. **A wrong photograph can't be corrected or traced.** One visitor sent `PHOTO grave https://x` for 2,000 graves in half a second, which is a minute's allowance of `WALK`s. Their requests all left the queue, and staff's `DELIVER` of a right link got `OK 0`. Staff can't list answered requests or see who answered, so each family has to notice, and ask again at the back of the queue.
2. **A visitor isn't warned when they confirm a grave that staff have just moved.** vic is sent to ada, and staff then correct ada's place. `ROUTE` would say `ERR blocked`, but vic's `PHOTO ada …` gets `OK 0 clear`, and the family has what may be the wrong stone, for good. `MISSING ada` gets the same reply. That miss at the old place counts, so one miss at the new place sends ada to staff.
3. **`UNDO` can be refused moments after a miss.** After vic's `MISSING ada`, wes's `WALK` takes ada. vic has now found the stone, but `UNDO ada` gets `ERR on_walk`, and `PHOTO` gets `ERR confirmed`. If wes misses it, vic's false miss helps send it to staff, and wes's `UNDO` gets `ERR with_staff`. These are the two open questions in NOTES.md.
4. **A request can wait for ever with no sign.** One for a grave with no way from any gate is just `waiting`, to its family and in `QUEUE`.
5. **One visitor can hold up to 100 graves, with the oldest request, for as long as they like.** Each `REPLAN place 86400` keeps them for 25 hours more. Staff's `DELIVER` gets `ERR on_walk`, and their only remedy is `REVOKE`.
6. **A typo in a stop's time outlasts its correction.** On a walk with a limit of 520, staff change ada from 120 seconds to 1,200, vic photographs it, and staff change it back. `ROUTE` gets `ERR blocked` until vic sends `REPLAN`.
7. **Closing a path waits behind everybody's planning.** With 10,000 places, 30,000 paths and 100,000 open requests, `CLOSE` took 7 seconds behind 20 visitors' `WALK`s, and 50 behind 150. Reads weren't held up.
8. **A killed server's data still opens if its log is then cut short,** as by a bad copy. With half of the log gone, it started with 17 of 100 confirmed places, and logged only that it had removed an incomplete line. After a clean shutdown, the same cut is refused with exit code 4.
9. **A staff token with a space doesn't stop the server from starting,** and its owner always gets `ERR login`.

One line of NOTES.md says a little too much: that a description with a control character is refused. A tab, a carriage return or a form feed between words is accepted, and saved as a space, which does no harm.

### What's called proved
In a scratch copy, all 112 claims were still proved with these five slips put in together. The program has none of them, and README.md now says that each of those jobs is only tested.
- `REVOKE` refuses every name under 60 characters.
- `GRAVE` refuses every correction.
- A family's answered requests count toward its 500.
- `REPLAN` says `ERR late 999999` whenever it would have to use another gate.
- The lines of directions show the saved times, and not today's.

## 2027-01-07, a second review, at 707dc41
**No bug found.** This one looked where the first didn't. It didn't go over what's called proved again.

### What was tried, on the built server
- 38 upgrades and restarts, through every sequence of the builds at 6d2fdb6, 3d27494 and 38a1407 to today's, with walks under way. Half had kills during startup. Every listing and route stayed the same. Going back to an older build either kept everything or was refused.
- Ten kills and shutdowns in the middle of a rewrite of the log, under 30 writers, which lost no confirmed write. Also a shutdown with 39 `WALK`s waiting, and a data folder that was removed, moved, replaced or emptied while in use.
- A server with its memory full, before and after a restart, and 512 connections that never read their listings.
- 3,000 walks expiring together on the real clock, on upgraded data and with memory nearly full. All were gone within 3 seconds, and the queue was as before. Also 300 `REPLAN`s racing their walks' expiry.
- 100,000 graves piped in on one connection that's then half closed, a bad line in the middle of a batch, CRLF, a byte at a time, an HTTP request, and 1,500 reset connections, which used up none of a token's 64.
- Nearly every Unicode character in descriptions, across restarts, and pages of `REPORTS` after each of 1,364 names that begin with one another.
- 5,688 `REPLAN`s, one after each leg of a walk, with exactly the time that was left. None dropped or moved a stop. On those 300 walks of seven stops, the order took 3% longer than the best on average, and 22% at worst.
- Planning with the longest names and 100,000 wanted graves, all of which had to be tried. It took 0.3 seconds.

### For the owner to decide
These are in addition to the nine above. Each was seen, and none is counted as a bug, since an owner could have wanted it, or it's the server library's way. The worst are first.

1. **A grave that everybody has to skip can hold up the queue.** ada has the oldest request and a funeral beside it. bo is in the other direction, and either fits in 600 seconds, but not both. After `SKIP ada`, vic's next `WALK north 600 any` goes only to ada again, and so does wes's. No listing shows staff that it's being skipped, and a false `MISSING` is a visitor's easy way past it.
2. **Staff can't see that a visitor is cut off.** vic is at chapel on a step-free walk, and staff `CLOSE` the only ramp, which gets a plain `OK`. vic's `REPLAN chapel 9000` gets `ERR no_way`, and `WALKS` shows nothing wrong. If vic sends `END` to free the stops, `REPLAN` gets `ERR no_walk` even once the ramp has reopened.
3. **Answered requests have no quota, and can't be removed, so memory can fill.** With `STET_MEMORY=128M`, that took 90,000 requests, answered with the longest links. `REQUEST`, `REPORT` and a `REPLAN` with longer directions then got `ERR down`. `CLOSE`, `REVOKE` and `ROUTE` still worked, and no restart failed. README.md doesn't say how much memory to allow.
4. **A staff token can't be withdrawn without a restart, and `REVOKE` can seem to do it.** `REVOKE sam` gets `ERR no_account`. But if sam is enrolled as a visitor too, it gets `OK`, and sam's staff token still works.
5. **A declined grave is searched for all over again.** vic and wes miss ada, and staff send `DECLINE ada The stone was removed`. Another family's request is then plain `waiting`, and vic is sent back there.
6. **A revoked visitor's misses still count.** After vic's `MISSING ada` and `REVOKE vic`, wes's one miss sends ada to staff.
7. **A visitor can't list their own reports.** With a forgotten `REPORT lane`, vic's `WALK` gets `ERR nothing`, while `PATHS` shows lane as open.
8. **A few families can break others' listings on a small server.** With `STET_MEMORY=64M`, two families each sent `GRAVES` repeatedly on 64 connections, and read nothing. Staff's `GRAVES` then had its connection reset, though their writes worked. At 256M it took six families.
9. **Replacing the data folder under a running server can lose the next few writes.** In one try, 93 got `OK` within 9 ms, and were only in the folder that had been moved away. Later ones got `ERR down`. On a server that had been idle for half a second, the very first did.
