// What a team may be called, and when two names count as one.
import unicode

pub type TeamName = Text
  where is_team_name(it), "must be 1 to 40 printable characters, with no space at either end"

fn is_team_name(name: Str) -> Bool {
  1 <= name.char_count() <= 40
    and unicode.trim(name) == name
    and not name.chars.any(c => c.is_unsafe_to_print() or (c.is_space() and c != ' '))
}

// Two names match if they have the same key. It leaves out spaces and invisible characters, and
// ignores case and the dot on an i. A name that can't be seen has an empty key.
pub fn comparison_key(name: Str) -> Text {
  (blank_braille, blank_note) = ('\u{2800}', '\u{1d159}')
  var seen = ""
  for c in name.chars {
    if not (c.is_space()
        or unicode.is_default_ignorable(c)
        or c == blank_braille
        or c == blank_note) {
      seen.push_char(c)
    }
  }

  with_one_i(unicode.name_key(seen))
}

// Turkish pairs I with ı, and İ with i, so all four count as i. In a key, İ is an i with a dot
// among the marks that follow it.
fn with_one_i(key: Str) -> Text {
  dot_above = '\u{307}'
  var plain = "", is_on_i = false
  for c in unicode.nfd(key).replace("ı", "i").chars {
    if unicode.category(c) is not :nonspacing_mark { is_on_i = c == 'i' }
    if not (is_on_i and c == dot_above) { plain.push_char(c) }
  }

  plain
}
