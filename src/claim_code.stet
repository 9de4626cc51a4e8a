// The code on a customer's slip, such as 7KQ2-M9XD-40TB. Only its hash is ever stored.
import clock
import sha256

// Crockford's base 32, which has no letter that looks like a digit. Twelve of these make 60 bits.
const alphabet = "0123456789ABCDEFGHJKMNPQRSTVWXYZ"
const symbol_count = 12

pub type CodeHash = [u8; 32]

pub type ClaimCode { symbols: Text } where symbols.size == symbol_count

pub fn ClaimCode.draw() -> ClaimCode {
  var symbols = ""
  for _ in 0..symbol_count { symbols.push(alphabet[clock.random_id(alphabet.size)]) }
  ClaimCode { symbols }
}

// Reads a code as a clerk might type it: in any case, with or without dashes and spaces, and with
// a letter in place of the digit that it looks like.
pub fn ClaimCode.read(typed: Str) -> ClaimCode? {
  var symbols = ""
  for byte in typed.upper_ascii().bytes {
    match byte {
      '-' | ' ' => {}
      'O' => symbols.push('0')
      'I' | 'L' => symbols.push('1')
      else => if alphabet.has(byte) { symbols.push(byte) } else { return none }
    }
  }

  if symbols.size == symbol_count { ClaimCode { symbols } } else { none }
}

pub fn ClaimCode.printed(self) -> Text { "{@symbols[..4]}-{@symbols[4..8]}-{@symbols[8..]}" }

pub fn ClaimCode.hash(self) -> CodeHash { sha256.sha256(@symbols) }
