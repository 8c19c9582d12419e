import ./cast

fn read(text: Str) -> Timeline {
  parse(text, cast.parse("Mira Vale: Mira\nZoë O'Dell"), ["Prologue", "1", "2", "Bo: Alone", "2"])
}

test "a line gives a name or says who's away, in any case and any order" {
  found = read("ZOË O'DELL: Away: 1 to end\nmira vale:CALLED the Captain:prologue, Bo: Alone")
  expect found.away == [Away { who: 1, chapters: [Range { first: 1, last: 4 }] }]
  expect found.called == [
    Called {
      listing: listing_of(0, "the Captain"),
      chapters: [Range { first: 0, last: 0 }, Range { first: 3, last: 3 }],
    },
  ]
}

test "comments, blank lines, line ends, spaces and quotes are as in the list" {
  end = each("\n", "\r\n", "\r", "\u{2028}")
  typed = "\u{feff}# Zoë: away{end} {end}  Zoe\u{308}  O\\’Dell : called\u{a0} “Z” :\t1  to 1{end}"
  expect read(typed) == read("Zoë O'Dell: called \"Z\": 1")
}

test "a timeline may be empty" { expect read(each("", "\n", "# Nothing yet")) == Timeline {} }

test "a line of neither form is refused" {
  line = each(
    "Mira Vale",
    "Mira Vale: away",
    "Mira Vale: away: ",
    "Mira Vale: away for good: 1",
    "Mira Vale: gone: 1",
    "Mira Vale: calledCap: 1",
    "Mira Vale: called Cap",
    "Mira Vale, away, 1",
    ": away: 1",
  )
  expect read("# Who is where\n\n{line}") fails Mistake { line: 3, problem: :neither_form }
}

fn refusal(line: Str) -> Text {
  _ = read(line) catch e { return "{e}" }
  panic("it was read")
}

test refusal {
  "Mira: away: 1"                  => "line 1 begins with Mira, which isn't a full name in the list"
  "Mira Vale: called \u{2060}: 1"  => "line 1 has no name after \"called\""
  "Mira Vale: called Cap, Doc: 1"  => "line 1 has a comma in its name; give each name its own line"
  "Mira Vale: away: 1 to 7"        => "line 1 has \"1 to 7\", which isn't a chapter of the story or a range of them"
  "Mira Vale: called Cap: 1 to 2"  => "line 1 has 2, which the story shows more than once"
  "Mira Vale: away: 1 to Prologue" => "line 1 has \"1 to Prologue\", which runs backwards"
}

test "a name such as \"Ash, Jr.\" is refused, as it is in the list" {
  name = each("Ash, Jr.", " ,sr")
  expect cast.parse("Mira Vale: {name}") fails cast.Problem.comma_in_name(1, _)
  expect read("Mira Vale: called {name}: 1") fails Mistake { line: 1, problem: :comma_in_name }
}

test "any name is refused, or is the one that the list would have" (drawn: Text) {
  name = drawn + each("", ", Jr.")
  if name.has(':') or typography.lines(name).size > 1 { return }
  listed = cast.parse("Mira Vale: {name}").listings catch cast.Problem(:comma_in_name(_, _)) {
    expect name.has(',')
    expect read("Mira Vale: called {name}: 1") fails Mistake { line: 1, .. }
    return
  }

  found = read("Mira Vale: called {name}: 1") catch _ {
    expect listed.size == 1 or name.has(',')
    return
  }

  expect found.called.map(line => line.listing) == listed[1..]
}

// Each name that anyone has in each of three chapters, followed by its owners' positions.
fn names_by_chapter(list: Str, text: Str) -> List<Text> {
  listed = cast.parse(list)
  called = parse(text, listed, ["1", "2", "3"]).called
  List.filled_by(
    3,
    at => cast_with(listed, called, in_force(called, at)).names
      .map(name => "{name.text} {name.owners}")
      .join(", "),
  )
}

test "a character has a name in just its lines' chapters, whether or not the list gives it" {
  expect names_by_chapter(each("A", "A: Cap"), "A: called Cap: 1 to 2\nA: called Cap: 2")
    == ["A [0], Cap [0]", "A [0], Cap [0]", "A [0]"]
}

test "elsewhere they lose it however the list capitalizes it, and others keep it" {
  expect names_by_chapter("A: cap, CAP\nB: Cap", "A: called Cap: 2")
    == ["A [0], B [1], Cap [1]", "A [0], cap [0, 1], B [1]", "A [0], B [1], Cap [1]"]
}

test "a full name can be lost too, which may leave nobody with any name" {
  expect names_by_chapter("Ann", "ann: called Ann: 3") == ["", "", "Ann [0]"]
}
