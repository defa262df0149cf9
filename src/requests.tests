import ./helpers { as_family, as_staff, as_visitor, small_cemetery }

const asked_at = "1970-01-01T00:00:00.000Z"

test "a family sees its own requests, and staff see the whole queue" {
  var state = small_cemetery()
  expect as_family(edit state, "cole", "REQUEST ben") == "OK 1"
  expect as_family(edit state, "byrne", "REQUEST ada") == "OK 2"
  expect as_family(edit state, "byrne", "REQUEST ben") == "OK 3"

  expect as_family(edit state, "cole", "REQUESTS") == "OK 1\n1 cole ben {asked_at} waiting"
  expect as_family(edit state, "byrne", "REQUESTS 2") == "OK 1\n3 byrne ben {asked_at} waiting"
  expect as_family(edit state, "byrne", "QUEUE") == "ERR denied"
  expect as_staff(edit state, "QUEUE 1")
    == "OK 2\n2 byrne ada {asked_at} waiting\n3 byrne ben {asked_at} waiting"
}

test "asking again for the same grave keeps the first request" {
  var state = small_cemetery()
  for _ in 0..2 {
    expect as_family(edit state, "cole", "REQUEST ben") == "OK 1"
  }

  expect as_family(edit state, "cole", "REQUEST eli") == "ERR no_grave"
  expect as_staff(edit state, "QUEUE").starts_with("OK 1\n")
}

test "only its family can cancel a request, and its id isn't used again" {
  var state = small_cemetery()
  expect as_family(edit state, "cole", "REQUEST ben") == "OK 1"
  expect as_family(edit state, "byrne", "CANCEL 1") == "ERR no_request"
  expect as_family(edit state, "cole", "CANCEL 1") == "OK"
  expect as_family(edit state, "cole", "CANCEL 1") == "ERR no_request"
  expect as_family(edit state, "cole", "REQUEST ben") == "OK 2"
}

test "staff can answer everyone who is waiting for a grave, and an earlier answer stays" {
  var state = small_cemetery()
  expect as_family(edit state, "cole", "REQUEST dot") == "OK 1"
  expect as_family(edit state, "byrne", "REQUEST dot") == "OK 2"
  expect as_staff(edit state, "DECLINE dot The bridge is down") == "OK 2"
  expect as_family(edit state, "cole", "CANCEL 1") == "ERR answered"

  expect as_family(edit state, "cole", "REQUEST dot") == "OK 3"
  expect as_staff(edit state, "DELIVER dot https://x.test/dot") == "OK 1"
  expect as_staff(edit state, "DELIVER eli https://x.test/eli") == "ERR no_grave"
  expect as_family(edit state, "cole", "REQUESTS").lines() == [
    "OK 2",
    "1 cole dot {asked_at} declined The bridge is down",
    "3 cole dot {asked_at} photographed https://x.test/dot",
  ]
  expect as_staff(edit state, "QUEUE") == "OK 0"
}

test "a family can have 500 open requests" {
  var requests = Requests.new()
  for number in 0..500 { _ = requests.add("cole", "g{number}", Moment.epoch()) }
  expect requests.add("cole", "ada", Moment.epoch()) fails :full
  expect requests.add("byrne", "ada", Moment.epoch()) == RequestId(501)

  expect requests.answer_all("g0", :photographed("g0.jpg")) == 1
  expect requests.add("cole", "ada", Moment.epoch()) == RequestId(502)
}

// ## Recalling a photograph

test "a photograph of the wrong stone can be recalled, and its request has its old place" {
  var state = small_cemetery()
  expect as_family(edit state, "cole", "REQUEST ada") == "OK 1"
  expect as_family(edit state, "byrne", "REQUEST ben") == "OK 2"
  queue = as_staff(edit state, "QUEUE")
  expect as_visitor(edit state, "vic", "WALK north 220 any").contains("stop ada ")
  expect as_visitor(edit state, "vic", "PHOTO ada https://x") == "OK 0 clear"

  expect as_staff(edit state, "RECALL ada https://x") == "OK 1"
  expect as_staff(edit state, "QUEUE") == queue
  expect as_staff(edit state, "DELIVER ada https://x.test/ada") == "OK 1"
  expect as_family(edit state, "cole", "REQUESTS")
    == "OK 1\n1 cole ada {asked_at} photographed https://x.test/ada"
}

test "RECALL takes away only that very link, from that grave" {
  var state = small_cemetery()
  for answer in ["DELIVER ada https://x", "DECLINE ada https://y", "DELIVER ben https://y"] {
    grave = answer.words().list()[1]
    expect as_family(edit state, "cole", "REQUEST {grave}").starts_with("OK ")
    expect as_staff(edit state, answer) == "OK 1"
  }

  before = as_family(edit state, "cole", "REQUESTS")
  for (line, reply) in [
    ("RECALL ada", "ERR args"),
    ("RECALL ada https://x https://x", "ERR args"),
    ("RECALL Ada https://x", "ERR bad"),
    ("RECALL ada {"x".repeat(1_001)}", "ERR bad"),
    ("RECALL eli https://x", "ERR no_grave"),
    ("RECALL ada https://y", "OK 0"),
    ("RECALL ada https://X", "OK 0"),
    ("RECALL ada https://x/", "OK 0"),
    ("RECALL ada https://", "OK 0"),
    ("RECALL ben https://x", "OK 0"),
  ] {
    expect as_staff(edit state, line) == reply
  }

  expect as_family(edit state, "cole", "REQUESTS") == before
}

fn deliver_ada(edit requests: Requests, families: [Name]) {
  for family in families { _ = requests.add(family, "ada", Moment.epoch()) }
  expect requests.answer_all("ada", :photographed("x")) == families.size
}

fn waiting_for_ada(requests: Requests) -> List<Int> {
  requests.by_id.all_with_key(it => it.open_by_grave, "ada").keys().map(id => Int(id))
}

test "a family that got the same link twice has just its older request reopened" {
  var requests = Requests.new()
  for _ in 0..2 { deliver_ada(edit requests, ["cole"]) }
  expect requests.recall("ada", "x") == 1
  expect requests.recall("ada", "x") == 0
  expect waiting_for_ada(requests) == [1]
  expect requests.add("cole", "ada", Moment.epoch()) == RequestId(1)
}

test "a family that's at its quota keeps its link until it has room, and holds up nobody" {
  var requests = Requests.new()
  deliver_ada(edit requests, ["cole", "byrne"])
  for number in 0..500 { _ = requests.add("cole", "g{number}", Moment.epoch()) }
  expect requests.recall("ada", "x") == 1
  expect waiting_for_ada(requests) == [2]

  requests.cancel("cole", RequestId(3))
  expect requests.recall("ada", "x") == 1
  expect waiting_for_ada(requests) == [1, 2]
}

test "the last of a grave's quota goes to the oldest request" {
  var requests = Requests.new()
  deliver_ada(edit requests, ["cole", "byrne"])
  for number in 0..9_999 { _ = requests.add("f{number}", "ada", Moment.epoch()) }
  expect requests.recall("ada", "x") == 1
  expect waiting_for_ada(requests)[..2] == [1, 3]
}

// ## What one family can learn of another's requests

test "a page is filled with the family's own requests, however many others come between" {
  var state = small_cemetery()
  for _ in 0..501 {
    for family in ["byrne", "cole"] { _ = as_family(edit state, family, "REQUEST ada") }
    expect as_staff(edit state, "DELIVER ada https://x.test/ada") == "OK 2"
  }

  expect as_family(edit state, "cole", "REQUESTS").lines()[1..].join("\n")
    == List
      .filled_by(500, i => "{2 * i + 2} cole ada {asked_at} photographed https://x.test/ada")
      .join("\n")
  expect as_family(edit state, "cole", "REQUESTS 1000")
    == "OK 1\n1002 cole ada {asked_at} photographed https://x.test/ada"
}

type Grave = ada | ben | cy
type Probe = request(Grave) | cancel(Id) | list(after: Id) | queue | referred
type Id = Int where 0 <= it <= 8
type Secret { is_byrne: Bool, grave: Grave }

// What Cole is told, once other families have made these requests.
fn replies_to_cole(secrets: [Secret], probes: [Probe]) -> List<Text> {
  var state = small_cemetery()
  for i, secret in secrets {
    family: Name = if secret.is_byrne { "byrne{i}" } else { "dunn{i}" }
    expect as_family(edit state, family, "REQUEST {secret.grave.name}") == "OK {i + 1}"
  }

  probes.map(probe => as_family(edit state, "cole", match probe {
    :request(grave) => "REQUEST {grave.name}"
    :cancel(id) => "CANCEL {id}"
    :list(after) => "REQUESTS {after}"
    :queue => "QUEUE"
    :referred => "REFERRED"
  }))
}

// The two worlds have as many requests as each other, since the ids give that number away.
test "a family can't tell who else is waiting, or for which graves" (
  secrets: List<(Secret, Secret)>,
  probes: List<Probe>,
) {
  expect replies_to_cole(secrets.map(pair => pair.0), probes)
    == replies_to_cole(secrets.map(pair => pair.1), probes)
}

// README.md owns up to these.
test "an id shows how many requests came before, and a status that somebody else asked" {
  var state = small_cemetery()
  expect as_family(edit state, "byrne", "REQUEST ada") == "OK 1"
  expect as_family(edit state, "byrne", "REQUEST ben") == "OK 2"
  for visitor in ["vic", "wes"] {
    expect as_visitor(edit state, visitor, "WALK north 220 any").contains("stop ada ")
    expect as_visitor(edit state, visitor, "MISSING ada") == "OK 0 clear"
  }

  expect as_visitor(edit state, "zoe", "WALK north 820 any").contains("stop ben ")

  expect as_family(edit state, "cole", "REQUEST ada") == "OK 3"
  expect as_family(edit state, "cole", "REQUEST ben") == "OK 4"
  expect as_family(edit state, "cole", "REQUESTS").lines()
    == ["OK 2", "3 cole ada {asked_at} with_staff", "4 cole ben {asked_at} on_walk"]
}
