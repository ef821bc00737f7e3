// Compares what people type. A Japanese keyboard has two widths of most letters, and that counts no
// more than their case does.
import text_search
import unicode

// It's the same for two names that differ only in case or width. `unicode.name_key` by itself
// ignores case, but tells widths apart.
pub fn key_ignoring_width(name: Str) -> Text { unicode.name_key(in_usual_width(name)) }

// A search finds a text if the text's key contains its own. This ignores accents too.
pub fn search_key(text: Str) -> Text { text_search.fold(in_usual_width(text)) }

// NFKC of the whole text would also take ① for 1, and m² for m2.
fn in_usual_width(text: Str) -> Text {
  var usual = ""
  for c in text.chars {
    is_other_width = c is '\u{3000}' | '\u{ff00}'..='\u{ffef}'
    if is_other_width { usual.add(unicode.nfkc("{c}")) } else { usual.push_char(c) }
  }

  unicode.nfc(usual)  // This joins each voicing mark to its letter, as in ｶﾞ.
}
