// Each row is one letter, in the ways that it can be typed.
table Letter  | spellings: Str {
  i           | "I i İ ı I\u{307} i\u{307} ı\u{307} İ\u{307} I\u{200b}\u{307}"
  i_acute     | "Í í i\u{301} ı\u{301} İ\u{301}"
  i_dot_below | "Ị ị ı\u{323} İ\u{323} i\u{323}\u{307}"
  l           | "L l"
  s           | "S s"
  s_cedilla   | "Ş ş s\u{327}"
  z           | "Z z"
  z_dot       | "Ż ż z\u{307}"
}

// Each letter comes with the choice of its spelling, and of what's typed before it.
type Typing = List<(Letter, u8, u8)> where 1 <= it.size <= 4

fn typed(typing: Typing) -> Text {
  unseen = ["", " ", "\u{200b}", "\u{2800}", "\u{1d159}"]
  typing
    .map(((letter, spelling, gap)) => {
      spellings = letter.spellings.split(' ').list()
      "{unseen[Int(gap) % unseen.size]}{spellings[Int(spelling) % spellings.size]}"
    })
    .join("")
}

test "two names match just if they have the same letters" (first: Typing, second: Typing) {
  retyped = first.map(((letter, _, _)) => (letter, second[0].1, second[0].2))
  for other in [retyped, second] {
    expect (comparison_key(typed(first)) == comparison_key(typed(other)))
      == (first.map(it => it.0) == other.map(it => it.0))
  }
}

test "every letter matches its capital and its small form" {
  for code in u32(0)..0x2_0000 {
    c = Char.of(code) else continue
    if not unicode.is_upper(c) and not unicode.is_lower(c) { continue }
    expect comparison_key(unicode.upper("{c}")) == comparison_key("{c}")
    expect comparison_key(unicode.lower("{c}")) == comparison_key("{c}")
  }
}
