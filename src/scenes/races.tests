// Several people act at once. `simulate(only: [], …)` varies their order, and injects no fault.
import tasks
import server/scenarios
import ../main {
  enroll, log_in, miss_ada, request_graves, send, staff_token, statuses, with_server,
}

with scenarios

test "visitors who ask at once never get the same grave" {
  with_server(() => {
    _ = request_graves(["ben", "cy"])
    visitors = ["vic", "wes", "zoe"]
    for visitor in visitors { _ = enroll("visitor", visitor) }

    replies =
      simulate(only: [], () => tasks.map(visitors, name => send(name, "WALK north 820 any")))
    expect replies.count(reply => reply.contains("stop ben ")) == 1
    expect replies.count(reply => reply.contains("stop cy ")) == 1
    expect replies.count(reply => reply == "ERR nothing") == 1
  })
}

test "a request that races with a photograph is either answered or left waiting" {
  with_server(() => {
    cole = request_graves(["ada"])
    byrne = enroll("family", "byrne")
    _ = enroll("visitor", "vic")
    expect send("vic", "WALK north 220 any").starts_with("OK 4\n")

    replies = simulate(only: [], () => {
      tasks.all(
        () => send("vic", "PHOTO ada https://x.test/ada"),
        () => send("byrne", "REQUEST ada"),
      )
    })

    expect replies == ("OK 0 clear", "OK 2")
    expect statuses(cole) == ["1 photographed https://x.test/ada"]

    is_answered = statuses(byrne) == ["2 photographed https://x.test/ada"]
    expect send("vic", "WALK north 220 any").contains("stop ada ") == not is_answered
  })
}

test "a correction that races with a confirmation counts exactly if the visitor is warned" {
  with_server(() => {
    _ = request_graves(["ada"])
    _ = enroll("visitor", "vic")
    expect send("vic", "WALK north 220 any").starts_with("OK 4\n")

    (confirmed, corrected) = simulate(only: [], () => {
      tasks.all(() => send("vic", "MISSING ada"), () => send("staff", "GRAVE ada chapel 101 Ada"))
    })

    expect corrected == "OK"
    route = send("vic", "ROUTE")
    expect (confirmed == "OK 0 clear" and route.contains("\nstop ada 100 confirmed Ada\n"))
      or (confirmed == "OK 0 blocked" and route == "ERR blocked")
  })
}

test "a stop that's handed back while others ask for a walk goes to one of them at most" {
  with_server(() => {
    cole = request_graves(["ada"])
    for visitor in ["vic", "wes", "zoe"] { _ = enroll("visitor", visitor) }
    expect send("vic", "WALK north 220 any").starts_with("OK 4\n")

    line = each("SKIP ada", "REPLAN north 1")
    (handed_back, first, second) = simulate(only: [], () => {
      tasks.all(
        () => send("vic", line),
        () => send("wes", "WALK north 220 any"),
        () => send("zoe", "WALK north 220 any"),
      )
    })

    expect handed_back.starts_with("OK ")
    refusals = [first, second].count(reply => reply == "ERR nothing")
    expect refusals >= 1
    expect statuses(cole) == [if refusals == 2 { "1 waiting" } else { "1 on_walk" }]
    expect send("vic", "MISSING ada") == "ERR no_stop"
  })
}

test "when UNDO races with another visitor's WALK, exactly one of them gets the stop" {
  with_server(() => {
    _ = miss_ada()
    _ = enroll("visitor", "wes")

    (undone, walked) = simulate(only: [], () => {
      tasks.all(() => send("vic", "UNDO ada"), () => send("wes", "WALK north 220 any"))
    })

    missed = send("staff", "MISSED")
    if walked == "ERR nothing" {
      expect undone == "OK 1 clear" and missed == "OK 0"
    } else {
      expect walked.contains("\nstop ada ")
      expect undone == "ERR on_walk" and missed == "OK 1\nada vic"
    }
  })
}

test "when UNDO races with an answer from staff, exactly one of them counts" {
  with_server(() => {
    (cole, _) = miss_ada()

    replies = simulate(only: [], () => {
      tasks.all(() => send("vic", "UNDO ada"), () => send("staff", "DECLINE ada Gone"))
    })

    if statuses(cole) == ["1 declined Gone"] {
      expect replies == ("ERR no_miss", "OK 1")
    } else {
      expect replies == ("OK 1 clear", "ERR on_walk") and statuses(cole) == ["1 on_walk"]
    }
  })
}

test "a photograph that races with its grave's move either comes first or is refused" {
  with_server(() => {
    cole = request_graves(["ada"])
    _ = enroll("visitor", "vic")
    expect send("vic", "WALK north 220 any").starts_with("OK 4\n")

    (confirmed, moved) = simulate(only: [], () => {
      tasks.all(
        () => send("vic", "PHOTO ada https://x"),
        () => send("staff", "GRAVE ada pond 100 Ada\nQUEUE"),
      )
    })

    if moved == "OK\nOK 0" {
      expect confirmed == "OK 0 clear" and statuses(cole) == ["1 photographed https://x"]
    } else {
      expect confirmed == "ERR moved" and statuses(cole) == ["1 on_walk"]
    }
  })
}

test "a family that asks again while staff recall its photograph waits just once" {
  with_server(() => {
    cole = request_graves(["ada"])
    expect send("staff", "DELIVER ada https://x") == "OK 1"
    log_in("colleague", staff_token)

    (asked, first, second) = simulate(only: [], () => {
      tasks.all(
        () => send("cole", "REQUEST ada"),
        () => send("staff", "RECALL ada https://x"),
        () => send("colleague", "RECALL ada https://x"),
      )
    })

    recalls = [first, second].sorted().join(", ")
    if asked == "OK 1" {
      expect recalls == "OK 0, OK 1" and statuses(cole) == ["1 waiting"]
    } else {
      expect asked == "OK 2" and recalls == "OK 0, OK 0"
      expect statuses(cole) == ["1 photographed https://x", "2 waiting"]
    }
  })
}

test "reports that race with CLOSE are never left on the closed path" {
  with_server(() => {
    _ = request_graves([])
    for visitor in ["vic", "wes"] { _ = enroll("visitor", visitor) }

    replies = simulate(only: [], () => {
      tasks.all(
        () => send("vic", "REPORT ramp"),
        () => send("staff", "CLOSE ramp"),
        () => send("wes", "REPORT ramp"),
      )
    })

    expect replies == ("OK", "OK", "OK")
    expect send("staff", "REPORTS") == "OK 0"
  })
}
