// The number that a shop knows a book by. Only one spelling is accepted, so equal books have equal
// texts.

pub type Isbn = Text where is_isbn(it), "must be an ISBN-13, with no hyphens"

fn is_isbn(text: Str) -> Bool {
  if text.size != 13 or not (text.starts_with("978") or text.starts_with("979")) { return false }
  var sum = 0
  for at, byte in text.bytes {
    digit = byte.to_digit(10) else return false
    sum += Int(digit) * if at % 2 == 0 { 1 } else { 3 }
  }

  sum % 10 == 0
}

expect is_isbn("9780306406157")
expect not is_isbn(each("", "9780306406158", "978-0306406157", "978030640615x", "0000000000000"))
