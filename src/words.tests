fn cut(text: Str) -> Text { tokens(text).join("|") }

test "punctuation and emphasis end a word" {
  expect cut("") == ""
  expect cut("“Ann,” _Bo_ said—Cy--Di") == "\"|Ann|,|\"| |_|Bo|_| |said|—|Cy|-|-|Di"
  expect cut("'Ann' -Bo-") == "'|Ann|'| |-|Bo|-"
}

test "letters, digits and marks of any alphabet are part of a word" {
  expect cut("Zoë R2D2 Аня राम") == "Zoë| |R2D2| |Аня| |राम"
}

test "a hyphen or an apostrophe between letters joins them" {
  expect cut("Anne-Marie O'Brien Don't") == "Anne-Marie| |O'Brien| |Don't"
}

test "a possessive or a contraction is cut from its name" {
  expect cut("Don's DON'S Ann'll Ann'd've") == "Don|'s| |DON|'S| |Ann|'ll| |Ann|'d|'ve"
  expect cut("O'Dell's James'") == "O'Dell|'s| |James|'"
}

test "differences that a reader can't see are removed" {
  expect cut("O’Brien Zoe\u{308} Ann\u{ad}ual") == "O'Brien| |Zoë| |Annual"
  expect cut("\u{feff}a\u{a0}b \t\r\n c\u{200b}d") == "a| |b| |c| |d"
}

test "a blank line is more than a space" { expect cut("a\r\n \r\nb") == "a|\n|b" }

test "Japanese is cut without spaces" { expect cut("ナルトは小桜と") == "ナルト|は|小|桜|と" }

table Piece | text: Str {
  letter    | "a"
  ending    | "s"
  accented  | "é"
  quote     | "'"
  hyphen    | "-"
  stop      | "."
}

test "nothing is lost, and no cut falls between two letters" (pieces: List<Piece>) {
  text = pieces.map(piece => piece.text).join("")
  found = tokens(text)
  expect found.join("") == text
  for at in 1..found.size {
    before = found[at - 1].char_list()
    after = found[at].char_list()
    expect not (unicode.is_letter(before[before.size - 1]) and unicode.is_letter(after[0]))
  }
}
