// The values that clients send. Each one's range is part of its type, so it's checked once, where
// it's read from a line or from the disk.

const seconds_per_day = 86_400

pub type Name = Text where is_name(it)
pub type Description = Text where is_prose(it)
pub type Link = Text where is_printable(it) and not it.has(' ')  // Where a photograph is kept.

// Ids count from 1, so a lower one is older.
pub type RequestId = distinct Int

pub type Seconds = Int where 1 <= it <= seconds_per_day

fn is_name(text: Str) -> Bool {
  1 <= text.size <= 64 and text.bytes.all(c => c is 'a'..='z' | '0'..='9' | '-' | '.')
}

// Other clients are sent this text, so it mustn't be able to end a line or control a terminal.
fn is_printable(text: Str) -> Bool {
  1 <= text.size <= 1_000 and not text.chars.any(c => c.is_unsafe_to_print())
}

// Pasted Hebrew and Arabic may also have a left-to-right, right-to-left or Arabic letter mark.
// Each acts as an invisible letter, so unlike an override, it can't reverse the rest of a line.
fn is_prose(text: Str) -> Bool {
  1 <= text.size <= 1_000
    and not text.chars.any(
      c => c.is_unsafe_to_print() and c is not '\u{200e}' | '\u{200f}' | '\u{61c}'
    )
}
