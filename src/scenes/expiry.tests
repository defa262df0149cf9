// When a walk expires, and what goes with it.
import server/scenarios { becomes_true, close, kill, move_clock, set_disk_fault, start, wait }
import ../main { enroll, log_in, request_graves, send, statuses, with_server }

with scenarios

test "a walk outlasts its connection, and expires an hour after its time is up" {
  with_server(() => {
    cole = request_graves(["ada", "ben"])
    vic = enroll("visitor", "vic")
    expect send("vic", "WALK north 1800 any").starts_with("OK 7\n")
    close("vic")

    move_clock(89m)
    wait(5s)
    log_in("vic", vic)
    expect send("vic", "PHOTO ada https://x.test/ada") == "OK 1 clear"
    expect statuses(cole) == ["1 photographed https://x.test/ada", "2 on_walk"]

    wait(1m)
    expect statuses(cole) == ["1 photographed https://x.test/ada", "2 waiting"]
    expect send("vic", "PHOTO ben https://x.test/ben") == "ERR no_walk"
  })
}

test "a walk can't be changed after its expiry, even before it's cleared away" {
  with_server(() => {
    cole = request_graves(["ada"])
    _ = enroll("visitor", "vic")
    expect send("vic", "WALK north 1800 any").starts_with("OK 4\n")

    move_clock(91m)
    line = each("PHOTO ada https://x.test/ada", "MISSING ada", "SKIP ada", "REPLAN north 900")
    expect send("vic", line) == "ERR no_walk"
    wait(1m)
    expect statuses(cole) == ["1 waiting"]
  })
}

test "a miss can be taken back until the walk expires, and that doesn't put the expiry off" {
  with_server(() => {
    cole = request_graves(["ada", "ben"])
    _ = enroll("visitor", "vic")
    expect send("vic", "WALK north 1800 any").starts_with("OK 7\n")
    expect send("vic", "MISSING ada\nMISSING ben") == "OK 1 clear\nOK 0 clear"

    move_clock(89m)
    expect send("vic", "UNDO ada") == "OK 1 clear"
    move_clock(2m)
    expect send("vic", "UNDO ben") == "ERR no_walk"
    wait(1m)
    expect statuses(cole) == ["1 waiting", "2 waiting"]
    expect send("staff", "MISSED") == "OK 1\nben vic"
  })
}

test "a walk that's replanned expires an hour after its new time is up, sooner or later" {
  with_server(() => {
    cole = request_graves(["ada"])
    _ = enroll("visitor", "vic")
    expect send("vic", "WALK north 7200 any").starts_with("OK 4\n")
    move_clock(1h)
    seconds = each(600, 14_400)
    expect send("vic", "REPLAN chapel {seconds}").starts_with("OK 3\n")

    move_clock(Duration.from_seconds(seconds) + 59m)
    wait(5s)
    expect statuses(cole) == ["1 on_walk"]
    wait(1m)
    expect statuses(cole) == ["1 waiting"]
  })
}

test "a skip counts until the visitor's current walk expires, and not the one that it was on" {
  with_server(() => {
    _ = request_graves(["ada"])
    _ = enroll("visitor", "vic")
    expect send("vic", "WALK north 220 any\nSKIP ada").ends_with("\nOK 0 clear")
    expect send("cole", "REQUEST cy") == "OK 2"
    expect send("vic", "WALK north 7200 any\nMISSING cy").ends_with("\nOK 0 clear")

    move_clock(179m)
    wait(5s)
    expect send("vic", "WALK north 220 any") == "ERR nothing"
    wait(1m)
    expect send("vic", "WALK north 220 any").contains("\nstop ada ")
  })
}

test "staff see an expired walk for as long as it holds its stops" {
  with_server(() => {
    _ = request_graves(["ada"])
    _ = enroll("visitor", "vic")
    expect send("vic", "WALK north 1800 any").starts_with("OK 4\n")
    listed = send("staff", "WALKS")
    expect listed.starts_with("OK 1\nvic north ") and listed.ends_with(" ada")

    set_disk_fault(:full)
    move_clock(91m)
    wait(10s)
    expect send("staff", "WALKS") == listed
    set_disk_fault(:ok)
    expect becomes_true(5m, () => send("staff", "WALKS") == "OK 0")
  })
}

test "a walk that has been replaced doesn't take the new one with it when its time is up" {
  with_server(() => {
    cole = request_graves(["ada"])
    _ = enroll("visitor", "vic")
    expect send("vic", "WALK north 1800 any").starts_with("OK 4\n")
    expect send("vic", "PHOTO ada https://x.test/ada") == "OK 0 clear"
    expect send("cole", "REQUEST ben") == "OK 2"

    // The first walk is due, so the job that removes it races with the second.
    move_clock(91m)
    reply = simulate(only: [], () => send("vic", "WALK north 1800 any"))
    expect reply.contains("stop ben ")
    wait(1m)
    expect statuses(cole) == ["1 photographed https://x.test/ada", "2 on_walk"]
  })
}

test "a walk that ran out while the server was down expires when it starts" {
  with_server(() => {
    cole = request_graves(["ada"])
    _ = enroll("visitor", "vic")
    expect send("vic", "WALK north 1800 any").starts_with("OK 4\n")

    kill()
    move_clock(2h)
    start([])
    wait(5s)
    expect statuses(cole) == ["1 waiting"]
  })
}
