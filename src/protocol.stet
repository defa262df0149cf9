// Parses a line into a message. README.md lists the commands.
import ./accounts { Role }
import ./cemetery { Grave, PlaceKind, Surface }
import ./rejection { Rejection }
import ./requests { Answer }
import ./routes { Outing }
import ./values { Description, Link, Name, RequestId, Seconds }

pub type Message = query(Query) | command(Command)

// A query only reads. A listing gives one page, which begins after the key `after`.
pub type Query =
  | places(after: Name?)
  | paths(after: Name?)
  | graves(after: Name?)
  | requests(after: RequestId?)
  | queue(after: RequestId?)
  | missed(after: Name?)
  | referred(after: Name?)
  | walks(after: Name?)
  | reports(after: Name?)
  | route

pub type Command =
  | set_place(name: Name, kind: PlaceKind)
  | set_path(name: Name, from: Name, to: Name, seconds: Seconds, surface: Surface)
  | set_open(path: Name, is_open: Bool)
  | set_grave(name: Name, grave: Grave)
  | enroll(role: Role, name: Name)
  | reissue(name: Name)
  | revoke(name: Name)
  | request(grave: Name)
  | cancel(id: RequestId)
  | answer(grave: Name, answer: Answer)
  | recall(grave: Name, link: Link)
  | requeue(grave: Name)
  | begin_walk(Outing)
  | replan(place: Name, limit: Seconds)
  | photographed(grave: Name, link: Link)
  | missing(grave: Name)
  | undo(grave: Name)
  | skip(grave: Name)
  | end_walk
  | report(path: Name)
  | retract(path: Name)

// Returns the token from a connection's first line.
pub fn parse_login(line: [u8]) -> Text {
  ["LOGIN", token] =
    (line.utf8() else fail Rejection.login).words().list() else fail Rejection.login
  token
}

pub fn parse(line: [u8]) -> Message {
  // These are the only commands that can give a family a link, as `commands.run` claims.
  claim if succeeds
      and result is :command(:photographed(_, link) | :answer(_, :photographed(link))) {
    link.starts_with("https://") and link.size > 8
  }

  words = (line.utf8() else fail Rejection.unknown).words().list()
  [verb, ..] = words else fail Rejection.unknown
  args = words[1..]
  match verb {
    "PLACE" => :command(parse_place(args))
    "PATH" => :command(parse_path(args))
    "OPEN" => :command(:set_open(only_name(args), true))
    "CLOSE" => :command(:set_open(only_name(args), false))
    "GRAVE" => :command(parse_grave(args))
    "ENROLL" => :command(parse_enroll(args))
    "REISSUE" => :command(:reissue(only_name(args)))
    "REVOKE" => :command(:revoke(only_name(args)))
    "REQUEST" => :command(:request(only_name(args)))
    "CANCEL" => :command(:cancel(only_id(args)))
    "DELIVER" => :command(parse_deliver(args))
    "DECLINE" => :command(parse_decline(args))
    "RECALL" => :command(parse_recall(args))
    "REQUEUE" => :command(:requeue(only_name(args)))
    "WALK" => :command(parse_walk(args))
    "REPLAN" => :command(parse_replan(args))
    "PHOTO" => :command(parse_photo(args))
    "MISSING" => :command(:missing(only_name(args)))
    "UNDO" => :command(:undo(only_name(args)))
    "SKIP" => :command(:skip(only_name(args)))
    "END" if args.is_empty() => :command(:end_walk)
    "REPORT" => :command(:report(only_name(args)))
    "RETRACT" => :command(:retract(only_name(args)))
    "PLACES" => :query(:places(optional_name(args)))
    "PATHS" => :query(:paths(optional_name(args)))
    "GRAVES" => :query(:graves(optional_name(args)))
    "REQUESTS" => :query(:requests(optional_id(args)))
    "QUEUE" => :query(:queue(optional_id(args)))
    "MISSED" => :query(:missed(optional_name(args)))
    "REFERRED" => :query(:referred(optional_name(args)))
    "WALKS" => :query(:walks(optional_name(args)))
    "REPORTS" => :query(:reports(optional_name(args)))
    "ROUTE" if args.is_empty() => :query(:route)
    "END" | "ROUTE" => fail Rejection.args
    else => fail Rejection.unknown
  }
}

// ## Commands with several arguments

fn parse_place(args: [Str]) -> Command {
  [name, kind] = args else fail Rejection.args
  :set_place(parse_name(name), PlaceKind.from_name(kind) else fail Rejection.bad)
}

fn parse_path(args: [Str]) -> Command {
  [name, from, to, seconds, surface] = args else fail Rejection.args
  :set_path(
    parse_name(name),
    parse_name(from),
    parse_name(to),
    parse_seconds(seconds),
    Surface.from_name(surface) else fail Rejection.bad,
  )
}

fn parse_grave(args: [Str]) -> Command {
  [name, place, seconds, _, ..] = args else fail Rejection.args
  :set_grave(parse_name(name), Grave {
    place: parse_name(place),
    seconds: parse_seconds(seconds),
    description: parse_description(args[3..]),
  })
}

fn parse_enroll(args: [Str]) -> Command {
  [role, name] = args else fail Rejection.args
  :enroll(Role.from_name(role) else fail Rejection.bad, parse_name(name))
}

fn parse_deliver(args: [Str]) -> Command {
  [grave, link] = args else fail Rejection.args
  :answer(parse_name(grave), :photographed(parse_link(link)))
}

fn parse_decline(args: [Str]) -> Command {
  [grave, _, ..] = args else fail Rejection.args
  :answer(parse_name(grave), :declined(parse_description(args[1..])))
}

// An earlier server may have saved a link that doesn't begin https://.
fn parse_recall(args: [Str]) -> Command {
  [grave, link] = args else fail Rejection.args
  :recall(parse_name(grave), Link.of(link) else fail Rejection.bad)
}

fn parse_walk(args: [Str]) -> Command {
  [gate, limit, surface] = args else fail Rejection.args
  is_step_free = match surface {
    "step-free" => true
    "any" => false
    else => fail Rejection.bad
  }

  :begin_walk(Outing { gate: parse_name(gate), limit: parse_seconds(limit), is_step_free })
}

fn parse_replan(args: [Str]) -> Command {
  [place, limit] = args else fail Rejection.args
  :replan(parse_name(place), parse_seconds(limit))
}

fn parse_photo(args: [Str]) -> Command {
  [grave, link] = args else fail Rejection.args
  :photographed(parse_name(grave), parse_link(link))
}

// ## Arguments

fn optional_name(args: [Str]) -> Name? {
  if args.is_empty() { none } else { only_name(args) }
}

fn optional_id(args: [Str]) -> RequestId? {
  if args.is_empty() { none } else { only_id(args) }
}

fn only_name(args: [Str]) -> Name { parse_name(only_word(args)) }
fn only_id(args: [Str]) -> RequestId { RequestId(parse_number(only_word(args))) }

fn only_word(args: [Str]) -> Str {
  [word] = args else fail Rejection.args
  word
}

fn parse_name(word: Str) -> Name { Name.of(word) else fail Rejection.bad }
fn parse_number(word: Str) -> Int { word.parse_digits(10) else fail Rejection.bad }
fn parse_seconds(word: Str) -> Seconds { Seconds.of(parse_number(word)) else fail Rejection.bad }

// The scheme isn't part of Link, because a saved link may have any.
fn parse_link(word: Str) -> Link {
  address = word.strip_prefix("https://") else fail Rejection.bad
  if address.is_empty() { fail Rejection.bad }
  Link.of(word) else fail Rejection.bad
}

fn parse_description(words: [Str]) -> Description {
  Description.of(words.join(" ")) else fail Rejection.bad
}
