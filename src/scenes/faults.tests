// What a reply promises when the disk is slow or full, or the server crashes.
import server/scenarios { close, power_loss, set_disk_fault, start, wait, write_bytes }
import ../main {
  enroll, expect_last_reply, log_in, miss_ada, request_graves, send, staff_token, statuses,
  with_server,
}

with scenarios

test "a request that's sent while its family's revocation is being saved is refused" {
  with_server(() => {
    _ = request_graves([])
    set_disk_fault(:slow(2s))
    expect write_bytes("staff", "REVOKE cole\n", 200ms).bytes().is_empty()
    expect send("cole", "REQUEST ada") == "ERR login"
  })
}

test "a repeated request isn't confirmed before the first one is on disk" {
  with_server(() => {
    log_in("retry", request_graves([]))
    set_disk_fault(:slow(2s))
    for connection in ["cole", "retry"] {
      expect write_bytes(connection, "REQUEST ada\n", 200ms).bytes().is_empty()
    }

    expect write_bytes("retry", "", 10s).bytes().utf8_lossy() == "OK 1\n"
  })
}

test "a write can land after its connection has gone, and its retry waits to say so" {
  with_server(() => {
    cole = request_graves(["ada"])
    log_in("retry", enroll("visitor", "vic"))
    expect send("vic", "WALK north 220 any").starts_with("OK 4\n")

    set_disk_fault(:slow(2s))
    expect write_bytes("vic", "PHOTO ada https://x.test/ada\n", 200ms).bytes().is_empty()
    close("vic")
    expect statuses(cole) == ["1 on_walk"]
    expect send("retry", "PHOTO ada https://x.test/ada") == "ERR confirmed"
    expect statuses(cole) == ["1 photographed https://x.test/ada"]
  })
}

// This runs many times, each with a different fault inside `simulate`: a crash, a power loss, a
// full disk or a failed sync.
test "whatever fails, a photograph reaches both families or neither, and a confirmed one is kept" {
  with_server(() => {
    cole = request_graves(["ada"])
    byrne = enroll("family", "byrne")
    expect send("byrne", "REQUEST ada") == "OK 2"
    vic = enroll("visitor", "vic")
    expect send("vic", "WALK north 220 any").starts_with("OK 4\n")

    reply = simulate(() => send("vic", "PHOTO ada https://x.test/ada"))
    if not reply.starts_with("OK") { wait(10s) }  // A write can outlast its connection.

    both = statuses(cole) + statuses(byrne)
    was_saved = both == ["1 photographed https://x.test/ada", "2 photographed https://x.test/ada"]
    expect was_saved or (both == ["1 on_walk", "2 on_walk"] and not reply.starts_with("OK"))

    log_in("retry", vic)
    expect send("retry", "PHOTO ada https://x.test/ada")
      == if was_saved { "ERR confirmed" } else { "OK 0 clear" }
  })
}

test "whatever fails, a stop leaves the directions exactly when it's back in the queue" {
  with_server(() => {
    cole = request_graves(["ada"])
    vic = enroll("visitor", "vic")
    before = send("vic", "WALK north 220 any")

    line = each("SKIP ada", "REPLAN chapel 60")
    reply = simulate(() => send("vic", line))
    if not reply.starts_with("OK") { wait(10s) }

    log_in("retry", vic)
    route = send("retry", "ROUTE")
    if statuses(cole) == ["1 waiting"] {
      expect route.starts_with("OK ") and not route.contains("stop ada ")
    } else {
      expect route == before and not reply.starts_with("OK")
    }
  })
}

test "whatever fails, a stop is reopened exactly when its miss is withdrawn" {
  with_server(() => {
    (cole, vic) = miss_ada()

    reply = simulate(() => send("vic", "UNDO ada"))
    if not reply.starts_with("OK") { wait(10s) }

    was_saved = statuses(cole) == ["1 on_walk"]
    expect was_saved or not reply.starts_with("OK")
    log_in("staff again", staff_token)
    expect send("staff again", "MISSED") == if was_saved { "OK 0" } else { "OK 1\nada vic" }
    log_in("retry", vic)
    expect send("retry", "UNDO ada") == if was_saved { "ERR no_miss" } else { "OK 1 clear" }
  })
}

test "whatever fails, a photograph is recalled from both families or neither" {
  with_server(() => {
    cole = request_graves(["ada"])
    byrne = enroll("family", "byrne")
    expect send("byrne", "REQUEST ada") == "OK 2"
    expect send("staff", "DELIVER ada https://x") == "OK 2"

    reply = simulate(() => send("staff", "RECALL ada https://x"))
    if not reply.starts_with("OK") { wait(10s) }

    both = statuses(cole) + statuses(byrne)
    was_saved = both == ["1 waiting", "2 waiting"]
    was_lost = both == ["1 photographed https://x", "2 photographed https://x"]
    expect was_saved or (was_lost and not reply.starts_with("OK"))
    log_in("retry", staff_token)
    expect send("retry", "RECALL ada https://x") == if was_saved { "OK 0" } else { "OK 2" }
  })
}

test "whatever fails, a visitor isn't sent back to a stop that they skipped" {
  with_server(() => {
    cole = request_graves(["ada"])
    vic = enroll("visitor", "vic")
    expect send("vic", "WALK north 220 any").starts_with("OK 4\n")

    reply = simulate(() => send("vic", "SKIP ada"))
    if not reply.starts_with("OK") { wait(10s) }

    was_saved = statuses(cole) == ["1 waiting"]
    expect was_saved or not reply.starts_with("OK")
    log_in("retry", vic)
    expect send("retry", "WALK north 220 any")
      == if was_saved { "ERR nothing" } else { "ERR walking" }
  })
}

test "the map and the accounts survive a power failure" {
  with_server(() => {
    expect send("staff", "PLACE north gate") == "OK"
    token = enroll("visitor", "vic")
    power_loss()
    start([])
    log_in("after", token)
    expect send("after", "PLACES") == "OK 1\nnorth gate"
  })
}

test "a request that can't be saved isn't confirmed, and reads go on" {
  with_server(() => {
    cole = request_graves(["ada"])
    set_disk_fault(:full)
    expect_last_reply("cole", "REQUEST ben", "ERR down")
    expect statuses(cole) == ["1 waiting"]
  })
}
