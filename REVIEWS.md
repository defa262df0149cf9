# Reviews

## 2027-01-07, at b5db66a
**No bug found.**

### What was tried, on the built server
- About 340,000 random commands on 489 small maps, with ties, parallel paths, corrections, revoked tokens and `kill -9`. The replies, directions and listings all agreed with a separate model of README.md and NOTES.md, including the choice and order of stops.
- 300 races of `UNDO`, another visitor's `WALK` and `DELIVER`. Exactly one won each time.
- 15 kills and shutdowns under 20 writers, which lost none of 331,589 confirmed writes. Also a disk that refused writes and then recovered, a second server on the same folder, a linked folder, damaged files and both folders of old data.
- Expiry on the real clock, after a restart and after `REPLAN`s that moved it earlier and later, and the ten idle minutes.
- Strangers, 600 bad tokens, a 65th connection, a 21st `WALK`, a flood of listings, a line that's cut off, the edges of lines, names and numbers, and odd Unicode.
- Directions of 85,000 lines with the longest names, and 150 `WALK`s at once with the places, paths and open requests at their quotas.

### For the owner to decide
Each of these was seen, and could hurt a user. None is counted as a bug, since README.md or NOTES.md allows it, or it's the server library's way. The worst are first.

1. **A wrong photograph can't be corrected or traced.** One visitor sent `PHOTO grave https://x` for 2,000 graves in half a second, which is a minute's allowance of `WALK`s. Their requests all left the queue, and staff's `DELIVER` of a right link got `OK 0`. Staff can't list answered requests or see who answered, so each family has to notice, and ask again at the back of the queue.
2. **A visitor isn't warned when they confirm a grave that staff have just moved.** vic is sent to ada, and staff then correct ada's place. `ROUTE` would say `ERR blocked`, but vic's `PHOTO ada …` gets `OK 0 clear`, and the family has what may be the wrong stone, for good. `MISSING ada` gets the same reply. That miss at the old place counts, so one miss at the new place sends ada to staff.
3. **`UNDO` can be refused moments after a miss.** After vic's `MISSING ada`, wes's `WALK` takes ada. vic has now found the stone, but `UNDO ada` gets `ERR on_walk`, and `PHOTO` gets `ERR confirmed`. If wes misses it, vic's false miss helps send it to staff, and wes's `UNDO` gets `ERR with_staff`. These are the two open questions in NOTES.md.
4. **A request can wait for ever with no sign.** One for a grave with no way from any gate is just `waiting`, to its family and in `QUEUE`.
5. **One visitor can hold up to 100 graves, with the oldest request, for as long as they like.** Each `REPLAN place 86400` keeps them for 25 hours more. Staff's `DELIVER` gets `ERR on_walk`, and their only remedy is `REVOKE`.
6. **A typo in a stop's time outlasts its correction.** On a walk with a limit of 520, staff change ada from 120 seconds to 1,200, vic photographs it, and staff change it back. `ROUTE` gets `ERR blocked` until vic sends `REPLAN`.
7. **Closing a path waits behind everybody's planning.** With 10,000 places, 30,000 paths and 100,000 open requests, `CLOSE` took 7 seconds behind 20 visitors' `WALK`s, and 50 behind 150. Reads weren't held up.
8. **A killed server's data still opens if its log is then cut short,** as by a bad copy. With half of the log gone, it started with 17 of 100 confirmed places, and logged only that it had removed an incomplete line. After a clean shutdown, the same cut is refused with exit code 4.
9. **A staff token with a space doesn't stop the server from starting,** and its owner always gets `ERR login`.

One line of NOTES.md says a little too much: that a description with a control character is refused. A tab, a carriage return or a form feed between words is accepted, and saved as a space, which does no harm.

### What's called proved
In a scratch copy, all 112 claims were still proved with these five slips put in together. The program has none of them, and README.md now says that each of those jobs is only tested.
- `REVOKE` refuses every name under 60 characters.
- `GRAVE` refuses every correction.
- A family's answered requests count toward its 500.
- `REPLAN` says `ERR late 999999` whenever it would have to use another gate.
- The lines of directions show the saved times, and not today's.
