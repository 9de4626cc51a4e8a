// How names and searches are split into words.
import text_search
import unicode

fn chars_in(category: Str) -> List<Char> {
  ends = unicode.category_ranges(category) else panic("no such category")
  var chars = List<Char>()
  for at in 0..ends.size by 2 {
    for number in ends[at]..=ends[at + 1] {
      chars.push(Char.of(u32(number)) else panic("not a character"))
    }
  }

  chars
}

const apostrophes = "'‘’′＇ʻʼ´`"

test "every punctuation mark but an apostrophe separates words" {
  for char in chars_in("P") {
    if apostrophes.contains("{char}") { continue }
    expect customer_keys("{char}Ann{char}Day{char}") == ["ann", "day"]
    expect customer_keys("{char}") == [""]
  }
}

test "every format character and apostrophe is left out" {
  for char in chars_in("Cf") + apostrophes.char_list() {
    expect customer_keys("{char}Ann{char}ika {char} Day{char}") == ["annika", "day"]
    expect customer_keys("シ{char}\u{3099}ョン") == customer_keys("ジョン")
    expect customer_keys("{char}") == [""]
  }
}

test "a symbol isn't punctuation, and stays in its word" {
  for char in "+$^|~©😀".chars { expect customer_keys("A{char}B") == ["a{char}b"] }
}

// A name's words if only white space, dashes, commas and periods separate them.
fn coarse_words(name: Str) -> List<Text> {
  folded = text_search.fold(unicode.name_key(name)).replace("'", "")
  unicode
    .split_where(folded, char => {
      char.is_space() or char is ',' | '.' or unicode.category(char) == :dash_punctuation
    })
    .map(word => copy word)
}

const odd_chars: List<Char> = "aÉß7İシ -.,/(・_'’´`+\u{200b}\u{ad}\u{301}\u{3099}".char_list()
type OddChar = Int where 0 <= it < odd_chars.size

test "a word that's typed with the punctuation in it still finds its name" (picks: List<OddChar>) {
  name = picks.map(pick => "{odd_chars[pick]}").join("")
  for word in coarse_words(name) {
    if word.chars.any(char => unicode.is_letter(char) or unicode.is_digit(char)) {
      expect customer_keys(word).all(key => customer_keys(name).has(key))
    }
  }
}
