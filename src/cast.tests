fn owners(list: Str) -> List<(Text, List<Int>)> {
  parse(list).names.map(name => (name.text, name.owners))
}

test "each line is a character and their nicknames" {
  list = "\u{feff}# The crew\r\n\r\n  Mira   Vale : Mira, Cap,\r\nTobin\r\nOda, Doc"
  expect parse(list).characters == ["Mira Vale", "Tobin", "Oda"]
  expect owners(list)
    == [("Mira Vale", [0]), ("Mira", [0]), ("Cap", [0]), ("Tobin", [1]), ("Oda", [2]), ("Doc", [2])]
}

test "a list's lines may end with CR alone" {
  expect owners("Mira Vale: Mira\rTobin Ash: Toby\r")
    == [("Mira Vale", [0]), ("Mira", [0]), ("Tobin Ash", [1]), ("Toby", [1])]
}

test "a nickname is shared if two characters list it, in any case" {
  expect owners("A: the Kid\nB: The kid") == [("A", [0]), ("the Kid", [0, 1]), ("B", [1])]
  expect owners("Sam\nSamira: Sam") == [("Sam", [0, 1]), ("Samira", [1])]
  expect owners("A: O'Neil\nB: O’Neil")[1] == ("O'Neil", [0, 1])
}

test "a nickname is shared even if its capitals are spelled in another way" {
  expect owners("A: Straße\nB: STRAẞE")[1] == ("Straße", [0, 1])
  expect owners("A: Παΐσιος\nB: ΠΑΪ\u{301}ΣΙΟΣ")[1] == ("Παΐσιος", [0, 1])
  expect owners("A: Işık\nB: IŞIK")[1] == ("Işık", [0, 1])
  expect parse("Straße\nSTRAẞE") fails Problem.listed_twice(2, "STRAẞE")
}

// Otherwise two names could match the same words, and one character would get the other's mentions.
test "whoever lists any spelling of a nickname shares it, for every letter that has a case" {
  for code in 0..0x2_0000 {
    letter = Char.of(u32(code)) else continue
    name = "{letter}x{letter}"
    if unicode.upper(name) == "{letter}X{letter}" and unicode.lower(name) == name { continue }
    for other in spellings(name) + [unicode.lower(name)] {
      expect parse("A: {name}\nB: {other}").names.map(found => found.owners) == [[0], [0, 1], [1]]
    }
  }
}

test "a character doesn't share a nickname with themselves" {
  expect owners("Ann: Ann, Nan, nan") == [("Ann", [0]), ("Nan", [0])]
}

test "a name may begin a sentence or be shouted" {
  expect parse("él Cid").names[0].spellings.map(tokens => tokens.join(""))
    == ["él Cid", "Él Cid", "ÉL CID"]
}

test "mistakes in the list" {
  expect parse("# only a comment\n") fails Problem.nobody
  expect parse("The Doctor \u{2029}doctor\nDoctor") fails Problem.listed_twice(4, "Doctor")
  expect parse("Ann\n: Bo") fails Problem.no_name(2)
  expect parse("Ann\n\nANN: Nan") fails Problem.listed_twice(3, "ANN")
}

table Part | text: Str      | is_suffix: Bool {
  junior   | "Jr."          | true
  senior   | "Sr"           | true
  lower    | "jr"           | true
  shouted  | "SR."          | true
  spaced   | "\u{a0} Sr.\t" | true
  initials | "JR"           | false
  spelled  | "Junior"       | false
  in_name  | "Tom Jr."      | false
  in_front | "Sr. Agnes"    | false
  empty    | ""             | false
}

// Each part has a flag that says whether it follows a comma, and not a colon.
test "a list is refused just if a comma would make a nickname of Jr or Sr" (
  lines: List<List<(Bool, Part)>>,
) {
  var list = "# Tom Ash, Jr.\nAnn", wrong_line: Int? = none
  for at, parts in lines {
    list.add("\nName {at}")
    for (follows_comma, part) in parts {
      list.add("{if follows_comma { "," } else { ":" }} {part.text}")
      if follows_comma and part.is_suffix and wrong_line is none { wrong_line = at + 3 }
    }
  }

  outcome = "{parse(list).characters.size} characters" catch e { "{e}" }
  expect outcome.starts_with(
    if wrong_line is some(line) { "line {line} has " } else { "{lines.size + 1} characters" }
  )
}

test "any text is read or refused, and no spelling is empty" (list: Text) {
  cast = parse(list) catch _ { return }
  expect cast.names.all(name => name.spellings.all(tokens => not tokens.is_empty()))
}
