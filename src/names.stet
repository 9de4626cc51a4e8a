// Splits a customer's name, or a search for one, into the words that tickets are found by.
import text_search
import unicode

// What a name is found by: each of its words once, or just "" if it has none.
pub fn customer_keys(name: Str) -> List<Text> {
  // Ignoring case means ignoring accents too, since Yılmaz in capitals is YILMAZ, and Νίκος is
  // ΝΙΚΟΣ. `name_key` knows capitals that `fold` doesn't, and `fold` straightens apostrophes.
  folded = text_search.fold(unicode.name_key(name))

  // What's left out may have stood between two characters that make one, such as シ and its voicing
  // mark, so `nfc` joins them.
  kept = unicode.nfc(unicode.split_where(folded, is_left_out).join(""))
  var words = Set<Text>()
  for word in unicode.split_where(kept, separates_words) {
    if not word.is_empty() { words.add(word) }
  }

  if words.is_empty() { [""] } else { words.keys() }
}

fn is_left_out(char: Char) -> Bool {
  char is '\'' | '´' | '`' or unicode.category(char) == :format
}

// The label of each of Unicode's categories of punctuation begins with P.
fn separates_words(char: Char) -> Bool {
  char.is_space() or unicode.category(char).label.starts_with("P")
}
