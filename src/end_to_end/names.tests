// The list of names, and how they're matched in the story.
import server/scenarios
import ../main { numbered, refusal, run_on, with_tool }

test "a name that's listed with \"The\" is found with \"the\"" with scenarios {
  with_tool(() => {
    text = """
      Chapter 1

      Rose ran after the Doctor. The Doctor did not stop.

      Chapter 2

      Nobody had told the Doctor's friend.

      Chapter 3

      Rose sent for the doctor.
      """
    expect run_on("Rose\nThe Doctor\n", :file(text), "--counts").stdout
      == "Chapter,The Doctor,Rose\n1,2,1\n2,1,0\n3,0,1\n"
  })
}

test "a shared nickname's uses with \"the\" are reported, and count for nobody" with scenarios {
  with_tool(() => {
    text = "Chapter 1\n\nJack saluted the Captain. The Captain saluted Jack. Aye, Captain.\n"
    counted =
      run_on("Jack: The Captain\nAdelaide: The Captain\nHook: Captain\n", :file(text), "--counts")
    expect counted.stdout == "Chapter,Jack,Hook,Adelaide\n1,2,1,0\n"
    expect counted.stderr.ends_with(
      "“The Captain” is shared by Jack and Adelaide, so it isn't counted (2 uses).\n"
    )
  })
}

test "it counts a story that was exported as Markdown, with curly quotes" with scenarios {
  with_tool(() => {
    text = "Chapter 1\n\nTobin “Toby” Ash bowed. Don\\'t, said T\\'Pol.\n\n"
      + "Chapter 2\n\nT\\'Pol\\'s ship took Tobin \"Toby\" Ash, T'Pol and Don\\'s dog.\n"
    counted = run_on("Tobin: Tobin \"Toby\" Ash, Toby\nT'Pol\nDon\n", :file(text), "--counts")
    expect counted.stdout == "Chapter,T'Pol,Tobin,Don\n1,1,1,0\n2,2,1,1\n"
  })
}

test "a list with \"Tom Ash, Jr.\" is refused" with scenarios {
  with_tool(() => {
    text = "Chapter 1\n\nAnn met Bob Lee, Jr. at noon.\n"
    expect run_on("Ann\nTom Ash, Jr.\n", :file(text), "--counts")
      == refusal("names: line 2 has Jr. after a comma, but a name can't hold a comma")
  })
}

test "the longest name wins, as whole words in their own case, and within a paragraph"
    with scenarios {
  with_tool(() => {
    story = numbered([
      "Ann Lee Roy met Anne-Marie. Will will go, and WILL's dog too.",
      "They called Ann\nLee, and then Ann\n\nLee Roy came. Will'd seen Anne. Ann Lee and Will sang.",
    ])
    expect run_on("Lee Roy\nAnn Lee\nWill\nAnne\n", story, "--counts").stdout
      == "Chapter,Will,Ann Lee,Lee Roy,Anne\n1,2,1,0,0\n2,2,2,1,1\n"
  })
}
