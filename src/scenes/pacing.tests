// The limit on how often a visitor may have a walk planned.
import server/scenarios { wait }
import ../main { enroll, request_graves, send, with_server }

with scenarios

test "a visitor can ask for 20 walks a minute" {
  with_server(() => {
    _ = request_graves([])
    for visitor in ["vic", "wes"] { _ = enroll("visitor", visitor) }
    for _ in 0..20 { expect send("vic", "WALK north 1800 any") == "ERR nothing" }
    expect send("vic", "WALK north 1800 any") == "ERR busy"
    expect send("wes", "WALK north 1800 any") == "ERR nothing"

    wait(2m)
    expect send("vic", "WALK north 1800 any") == "ERR nothing"
  })
}

test "REPLAN counts among those 20" {
  with_server(() => {
    _ = request_graves(["ada"])
    _ = enroll("visitor", "vic")
    expect send("vic", "WALK north 1800 any").starts_with("OK 4\n")
    for _ in 0..19 { expect send("vic", "REPLAN chapel 1") == "ERR late 60" }
    expect send("vic", "REPLAN chapel 900\nWALK north 900 any") == "ERR busy\nERR busy"
  })
}

test "UNDO doesn't count among those 20" {
  with_server(() => {
    _ = request_graves(["ada"])
    _ = enroll("visitor", "vic")
    expect send("vic", "WALK north 1800 any").starts_with("OK 4\n")
    for _ in 0..30 {
      expect send("vic", "MISSING ada\nUNDO ada") == "OK 0 clear\nOK 1 clear"
    }

    for _ in 0..19 { expect send("vic", "WALK north 1800 any") == "ERR walking" }
    expect send("vic", "MISSING ada\nWALK north 1800 any\nUNDO ada")
      == "OK 0 clear\nERR busy\nOK 1 clear"
  })
}

test "a family's WALK is denied, however often it's sent" {
  with_server(() => {
    _ = request_graves([])
    for _ in 0..21 { expect send("cole", "WALK north 1800 any") == "ERR denied" }
  })
}
