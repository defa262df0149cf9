import ./helpers { as_family, as_staff, small_cemetery }

const asked_at = "1970-01-01T00:00:00.000Z"

test "a family sees its own requests, and staff see the whole queue" {
  var state = small_cemetery()
  expect as_family(edit state, "cole", "REQUEST ben") == "OK 1"
  expect as_family(edit state, "byrne", "REQUEST ada") == "OK 2"
  expect as_family(edit state, "byrne", "REQUEST ben") == "OK 3"

  expect as_family(edit state, "cole", "REQUESTS") == "OK 1\n1 cole ben {asked_at} waiting"
  expect as_family(edit state, "byrne", "REQUESTS 2") == "OK 1\n3 byrne ben {asked_at} waiting"
  expect as_family(edit state, "byrne", "QUEUE") == "ERR denied"
  expect as_staff(edit state, "QUEUE 1")
    == "OK 2\n2 byrne ada {asked_at} waiting\n3 byrne ben {asked_at} waiting"
}

test "asking again for the same grave keeps the first request" {
  var state = small_cemetery()
  for _ in 0..2 {
    expect as_family(edit state, "cole", "REQUEST ben") == "OK 1"
  }

  expect as_family(edit state, "cole", "REQUEST eli") == "ERR no_grave"
  expect as_staff(edit state, "QUEUE").starts_with("OK 1\n")
}

test "only its family can cancel a request, and its id isn't used again" {
  var state = small_cemetery()
  expect as_family(edit state, "cole", "REQUEST ben") == "OK 1"
  expect as_family(edit state, "byrne", "CANCEL 1") == "ERR no_request"
  expect as_family(edit state, "cole", "CANCEL 1") == "OK"
  expect as_family(edit state, "cole", "CANCEL 1") == "ERR no_request"
  expect as_family(edit state, "cole", "REQUEST ben") == "OK 2"
}

test "staff can answer everyone who is waiting for a grave, and an answer is final" {
  var state = small_cemetery()
  expect as_family(edit state, "cole", "REQUEST dot") == "OK 1"
  expect as_family(edit state, "byrne", "REQUEST dot") == "OK 2"
  expect as_staff(edit state, "DECLINE dot The bridge is down") == "OK 2"
  expect as_family(edit state, "cole", "CANCEL 1") == "ERR answered"

  expect as_family(edit state, "cole", "REQUEST dot") == "OK 3"
  expect as_staff(edit state, "DELIVER dot dot.jpg") == "OK 1"
  expect as_staff(edit state, "DELIVER eli eli.jpg") == "ERR no_grave"
  expect as_family(edit state, "cole", "REQUESTS").lines() == [
    "OK 2",
    "1 cole dot {asked_at} declined The bridge is down",
    "3 cole dot {asked_at} photographed dot.jpg",
  ]
  expect as_staff(edit state, "QUEUE") == "OK 0"
}

test "a family can have 500 open requests" {
  var requests = Requests.new()
  for number in 0..500 { _ = requests.add("cole", "g{number}", Moment.epoch()) }
  expect requests.add("cole", "ada", Moment.epoch()) fails :full
  expect requests.add("byrne", "ada", Moment.epoch()) == RequestId(501)

  expect requests.answer_all("g0", :photographed("g0.jpg")) == 1
  expect requests.add("cole", "ada", Moment.epoch()) == RequestId(502)
}
