import codec

test "a code is read however it's typed" {
  typed =
    each("10AB-CDEF-GH23", "10abcdefgh23", " 10ab cdef gh23 ", "IOAB-CDEF-GH23", "loab-cdefgh23")
  expect ClaimCode.read(typed)?.printed() == "10AB-CDEF-GH23"
}

test "what can't be a code is refused" {
  typed = each(
    "",
    "10AB-CDEF-GH2",
    "10AB-CDEF-GH234",
    "10AB-CDEF-GH2U",
    "10AB-CDEF-GHé",
    "10AB-CDEF-GH23!",
  )
  expect ClaimCode.read(typed) is none
}

test "any text is read without a panic" (typed: Text) { _ = ClaimCode.read(typed) }

// Any text seldom has twelve symbols in a row, so most of these pieces are parts of codes.
const pieces: List<Text> = ["7KQ2", "m9xd", "4OtB", "iLlo", "0", "z", "-", " ", "u", "é", ".", "\t"]

test "a text holds just the codes that a pickup would read in its stretches" (picks: [u8; 20]) {
  text = picks.map(pick => pieces[Int(pick) % pieces.size]).join("")
  var read = Set<Text>()
  for start in 0..text.size {
    for end in start..=text.size {
      stretch = text.slice(start, end) else continue
      if ClaimCode.read(stretch) is some(code) { read.add(code.symbols) }
    }
  }

  expect Set.of(ClaimCode.all_in(text).map(code => code.symbols)) == read
}

test "new codes differ, have every symbol in every position, and read back from the slip" {
  var hashes = Set<CodeHash>(), seen = Set<(Int, u8)>()
  for _ in 0..1000 {
    code = ClaimCode.draw()
    expect ClaimCode.read(code.printed()) == code
    hashes.add(code.hash())
    for position, symbol in code.symbols.bytes { seen.add((position, symbol)) }
  }

  expect hashes.size == 1000 and seen.size == 12 * 32
}

// Saved tickets hold this hash, so another one would cancel every slip that's been handed out. The
// value is from `printf 10ABCDEFGH23 | sha256sum`.
test "a code's hash is the SHA-256 of its twelve symbols" {
  code = ClaimCode.read("10AB-CDEF-GH23") else panic("that's a code")
  expect codec.hex(code.hash())
    == "73c72ed4404a483a8f153cbc1526ed1885057b6be9fd7cbe00f63a3a4b6a2861"
}
