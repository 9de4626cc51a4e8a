// The code on a customer's slip, such as 7KQ2-M9XD-40TB. Only its hash is ever stored.
import clock
import sha256

// Crockford's base 32, which has no letter that looks like a digit. Twelve of these make 60 bits.
const alphabet = "0123456789ABCDEFGHJKMNPQRSTVWXYZ"
const symbol_count = 12

pub type CodeHash = [u8; 32]

pub type ClaimCode { symbols: Text } where symbols.size == symbol_count

pub fn ClaimCode.draw() -> ClaimCode {
  var symbols = ""
  for _ in 0..symbol_count { symbols.push(alphabet[clock.random_id(alphabet.size)]) }
  ClaimCode { symbols }
}

// A clerk may type a code in any case, with or without dashes and spaces, and with a letter in
// place of the digit that it looks like.
fn normalize(typed: Str) -> List<u8> {
  var bytes = List<u8>()
  for byte in typed.upper_ascii().bytes {
    match byte {
      '-' | ' ' => {}
      'O' => bytes.push('0')
      'I' | 'L' => bytes.push('1')
      else => bytes.push(byte)
    }
  }

  bytes
}

fn from_normalized(bytes: [u8]) -> ClaimCode? {
  if bytes.size != symbol_count or not bytes.all(byte => alphabet.has(byte)) { return none }
  ClaimCode { symbols: try bytes.utf8() }
}

pub fn ClaimCode.read(typed: Str) -> ClaimCode? { from_normalized(normalize(typed)) }

// Each code that some stretch of the text would be read as. The stretches may overlap.
pub fn ClaimCode.all_in(text: Str) -> List<ClaimCode> {
  bytes = normalize(text)
  var codes = List<ClaimCode>()
  for end in symbol_count..=bytes.size {
    if from_normalized(bytes[end - symbol_count..end]) is some(code) { codes.push(code) }
  }

  codes
}

pub fn ClaimCode.printed(self) -> Text { "{@symbols[..4]}-{@symbols[4..8]}-{@symbols[8..]}" }

pub fn ClaimCode.hash(self) -> CodeHash { sha256.sha256(@symbols) }

// Whether one of the texts holds the code that has this hash. Only proofs use this.
pub fn holds_code(texts: [Text], hash: CodeHash) -> Bool {
  texts.any(text => ClaimCode.all_in(text).any(code => code.hash() == hash))
}
