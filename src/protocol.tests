// Which text gets past the parser, and so reaches other people, and that no line makes it panic.
import ./helpers { as_family, as_staff, as_visitor, small_cemetery, with_ada_on_walk }

test "a script isn't a photograph, and the request stays open" {
  var state = with_ada_on_walk()
  before = as_family(edit state, "cole", "REQUESTS")
  expect as_visitor(edit state, "vic", "PHOTO ada javascript:alert(1)") == "ERR bad"
  expect as_family(edit state, "cole", "REQUESTS") == before
}

const beginnings: List<Text> = [
  "https://", "https:/", "https:", "http://", "HTTPS://", "Https://", "httpss://", "//", "data:",
  "javascript:https://", "ada.jpg?https://", "https:\\\\",
]

fn expect_link(link: Str, is_good: Bool) {
  var state = with_ada_on_walk()
  before = as_family(edit state, "cole", "REQUESTS")
  replies =
    (as_visitor(edit state, "vic", "PHOTO ada {link}"), as_staff(edit state, "DELIVER ben {link}"))
  after = as_family(edit state, "cole", "REQUESTS")
  if is_good {
    expect replies == ("OK 0 clear", "OK 1")
    expect after.lines().count(line => line.ends_with("Z photographed {link}")) == 2
  } else {
    expect replies == ("ERR bad", "ERR bad") and after == before
  }
}

test "a link reaches a family exactly when it's https and printable" (text: Text) {
  rest = text.words().list().join("").first_bytes(900)
  is_printable = not rest.chars.any(c => c.is_unsafe_to_print())
  for beginning in beginnings {
    link = "{beginning}{rest}"
    expect_link(link, is_printable and link.strip_prefix("https://") is some(host) and host != "")
  }
}

test "a link has 1 to 992 bytes after its https://" {
  (size, is_good) = each((0, false), (1, true), (992, true), (993, false))
  expect_link("https://{"x".repeat(size)}", is_good)
}

test "an inscription with a right-to-left mark is given back as it was pasted" {
  var state = small_cemetery()
  expect as_staff(edit state, "GRAVE dov pond 60 Dov\u{200f} 1901") == "OK"
  expect as_staff(edit state, "GRAVES dot") == "OK 1\ndov pond 60 Dov\u{200f} 1901"
}

test "a tab, a carriage return or a form feed between words is saved as a space" {
  gap = each("\t", "\r", "\u{c}", " \t ")
  var state = with_ada_on_walk()
  expect as_staff(edit state, "GRAVE dov pond 60 Dov{gap}1901") == "OK"
  expect as_staff(edit state, "GRAVES dot") == "OK 1\ndov pond 60 Dov 1901"
  expect as_staff(edit state, "DECLINE ben Not{gap}here") == "OK 1"
  expect as_family(edit state, "cole", "REQUESTS").ends_with(" declined Not here")
}

const marks: List<Char> = ['\u{200e}', '\u{200f}', '\u{61c}']

fn is_parsed(line: Str) -> Bool {
  _ = parse(line) catch _ { return false }
  true
}

test "of the characters that are unsafe to print, prose may have the three marks, and a link none" {
  for code in 0..=0x10ffff {
    c = Char.of(u32(code)) else continue
    if "{c}".is_blank() { continue }  // It only parts the words.
    is_safe = not c.is_unsafe_to_print()
    expect is_parsed("GRAVE a b 1 {c}") == (is_safe or marks.has(c))
    expect is_parsed("DECLINE a {c}") == (is_safe or marks.has(c))
    expect is_parsed("PHOTO a https://{c}") == is_safe
    expect is_parsed("DELIVER a https://{c}") == is_safe
  }
}

test "every reply that has a description or a reason keeps its marks" {
  mark = each(marks)
  text = "{mark}דב{mark} {mark} دوف 1901{mark}"
  var state = with_ada_on_walk()
  expect as_staff(edit state, "GRAVE ada chapel 100 {text}") == "OK"
  expect as_staff(edit state, "DECLINE ben {text}") == "OK 1"
  expect as_staff(edit state, "GRAVES").contains("\nada chapel 100 {text}\n")
  expect as_visitor(edit state, "vic", "ROUTE").contains("\nstop ada 100 unfinished {text}\n")
  expect as_family(edit state, "cole", "REQUESTS").ends_with(" declined {text}")
}

test "any bytes in a line are parsed or rejected" (rest: List<u8>) {
  verb = each(
    "",
    "PATH a b c ",
    "GRAVE a b 1 ",
    "CANCEL ",
    "WALK a ",
    "REPLAN a ",
    "PHOTO a ",
    "RECALL a ",
    "DECLINE a ",
  )
  _ = parse(concat([verb, rest])) catch _ { return }
}
