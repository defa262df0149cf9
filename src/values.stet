// The values that clients send. Each one's range is part of its type, so it's checked once, where
// it's read from a line or from the disk.

pub type Name = Text where is_name(it)

fn is_name(text: Str) -> Bool {
  1 <= text.size <= 64 and text.bytes.all(c => c is 'a'..='z' | '0'..='9' | '-' | '.')
}
