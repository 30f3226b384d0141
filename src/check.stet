// The five digits that may end a message, to catch damage that leaves every line readable.

const modulus = 99_991

// What `with_check` adds to a message.
pub const check_size = " CHECK 00000\n".size

// Any five digits make a well-formed check, even if no message could have it.
pub type Check = Int where 0 <= it <= 99_999

// `text` is a message's words before CHECK, with one space or line end between each and the next.
pub fn check_of(text: [u8]) -> Check {
  claim result == checksum(text)

  var sum: Check = 0
  for byte in text {
    character = if byte == '\n' { ' ' } else { byte }
    sum = (sum * 256 + Int(character)) % modulus
  }

  sum
}

pub spec fn checksum(text: [u8]) -> Int {
  claim 0 <= result < 99991

  last = text.last() else return 0
  (checksum(text[..text.size - 1]) * 256 + if last == '\n' { 32 } else { Int(last) }) % 99991
}

pub proof fn changed_digit_changes_check(sent: [u8], received: [u8], at: Int) {
  require sent.size == received.size, 0 <= at < sent.size
  require sent[at].is_digit(), received[at].is_digit()
  require every i in 0..sent.size { (sent[i] == received[i]) == (i != at) }
  claim checksum(sent) != checksum(received)
}

pub fn parse_check(digits: Str) -> Check? {
  if digits.size != 5 { return none }
  Check.of(try digits.parse_digits(10))
}

// Finishes a message whose end line has been written as far as its part number.
pub fn with_check(text: Str) -> Text {
  claim result.bytes == checked_text(text.bytes)
  claim result.size == text.size + check_size

  "{text} CHECK {check_of(text).zero_pad(5)}\n"
}

pub spec fn checked_text(text: [u8]) -> [u8] {
  text + " CHECK ".bytes + zero_padded(checksum(text), 5) + "\n".bytes
}
