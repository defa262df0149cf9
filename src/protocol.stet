// Parses a line into a message. README.md lists the commands.
import ./cemetery { PlaceKind }
import ./rejection { Rejection }
import ./values { Name }

pub type Message = query(Query) | command(Command)

// A query only reads. A listing gives one page, which begins after the key `after`.
pub type Query = | places(after: Name?)

pub type Command = | set_place(name: Name, kind: PlaceKind)

pub fn parse(line: [u8]) -> Message {
  words = (line.utf8() else fail Rejection.unknown).words().list()
  [verb, ..] = words else fail Rejection.unknown
  args = words[1..]
  match verb {
    "PLACE" => :command(parse_place(args))
    "PLACES" => :query(:places(optional_name(args)))
    else => fail Rejection.unknown
  }
}

fn parse_place(args: [Str]) -> Command {
  [name, kind] = args else fail Rejection.args
  :set_place(parse_name(name), PlaceKind.from_name(kind) else fail Rejection.bad)
}

fn optional_name(args: [Str]) -> Name? {
  if args.is_empty() { none } else { only_name(args) }
}

fn only_name(args: [Str]) -> Name { parse_name(only_word(args)) }

fn only_word(args: [Str]) -> Str {
  [word] = args else fail Rejection.args
  word
}

fn parse_name(word: Str) -> Name { Name.of(word) else fail Rejection.bad }
