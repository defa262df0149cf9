// Reads the longer replies, for the tests of a State and of the whole server alike.

// Returns a listing's lines, once their number has been checked.
fn lines_in(reply: Str) -> List<Text> {
  lines = reply.lines()
  expect lines.first() == some("OK {lines.size - 1}")
  lines[1..].map(line => Text(line))
}

// The id and the status of each request in a reply to REQUESTS or QUEUE, such as "2 on_walk".
pub fn statuses_in(reply: Str) -> List<Text> {
  lines_in(reply).map(line => {
    words = line.split(' ').list()
    "{words[0]} {words[4..].join(" ")}"
  })
}

// `legs` has the "go" and "stop" lines.
pub data Directions { gate: Text, seconds: Int, expiry: Text, legs: List<Text> }

// Reads a reply to WALK, REPLAN or ROUTE.
pub fn directions_in(reply: Str) -> Directions {
  lines = lines_in(reply)
  ["walk", gate, total, expiry] = lines[0].split(' ').list() else panic("the summary comes first")
  seconds = total.to_int() else panic("the total is a number")
  Directions { gate, seconds, expiry, legs: copy lines[1..] }
}

// The graves in walking order, such as "ada ben".
pub fn Directions.stops(self) -> Text {
  @legs.filter_map(leg => leg.strip_prefix("stop ")?.words().first()).join(" ")
}

// The gate, the total time and the graves, such as "north 920 ada ben".
pub fn Directions.outline(self) -> Text { "{@gate} {@seconds} {@stops()}".trim_end() }
