import server/scenarios { CommandResult, run_command, start_command, write_file }

// It has every kind of line, so `stet test --thorough` damages each of them.
const example: [u8] = embed "../examples/latarnia.story"
const example_report: [u8] = embed "../examples/latarnia.report"

const fork = """
  trait trust 0..100 starts 50
  scene gate
    choice Nod -> hall: trust +10%
    choice Smile -> hall: trust +25%
  scene hall
    choice Stay -> friends
  ending friends requires trust > 60
  """

// The same, with a way out for the player who only nods.
const sound = fork.replace("-> friends", "-> friends\n  choice Leave -> road") + "\nending road"

fn with_tool(scene: fn()) {
  files: [(Str, [u8])] = [
    ("fork", fork),
    ("sound", sound),
    ("loop", "scene a\nchoice Again -> a\n"),
  ]
  scenarios.run(main, autostart: false, files: files, scene)
}

// The exit codes.

test "a sound story exits with 0, from a file or standard input" with scenarios {
  with_tool(() => {
    expected = CommandResult {
      stdout: """
        4 scenes: 4 reachable, 0 unreachable, 0 undecided.
        Found 6 states, with rounding nearest.

        Routes to endings
          friends (line 8)
            start in gate: trust 50
            "Smile" (line 4) -> hall: trust 63
            "Stay" (line 6) -> friends: trust 63
          road (line 9)
            start in gate: trust 50
            "Nod" (line 3) -> hall: trust 55
            "Leave" (line 7) -> road: trust 55

        """,
    }

    expect run_command("sound") == expected
    expect run_command("-", input: sound) == expected
  })
}

test "a player who gets stuck exits with 1" with scenarios {
  with_tool(() => {
    expect run_command("fork") == CommandResult {
      exit_code: 1,
      stdout: """
        3 scenes: 3 reachable, 0 unreachable, 0 undecided.
        Found 4 states, with rounding nearest.

        Scenes where a player gets stuck
          hall (line 5)
            start in gate: trust 50
            "Nod" (line 3) -> hall: trust 55

        Routes to endings
          friends (line 7)
            start in gate: trust 50
            "Smile" (line 4) -> hall: trust 63
            "Stay" (line 6) -> friends: trust 63

        """,
    }
  })
}

test "a story with every kind of line gets its report, and exits with 1" with scenarios {
  with_tool(() => {
    write_file("example", example)
    result = run_command("example")
    expect result.exit_code == 1 and result.stdout.bytes == example_report
  })
}

test "a dead scene exits with 1, even beside an undecided one" with scenarios {
  with_tool(() => {
    result = run_command(each("-", "- --max-states 1"), input: "{sound}\nending lost")
    expect result.exit_code == 1 and result.stdout.contains("Dead scenes\n  lost (line 10)\n")
  })
}

test "an undecided scene exits with 3" with scenarios {
  with_tool(() => {
    expect run_command("- --max-states 1", input: sound) == CommandResult {
      exit_code: 3,
      stdout: """
        4 scenes: 3 reachable, 0 unreachable, 1 undecided.
        Found 3 states, with rounding nearest.
        The state limit of 1 was hit in hall (line 5).
        Some findings may be missing. Raise the limit with --max-states.

        Undecided scenes
          friends (line 8)

        Undecided choices
          "Stay" (line 6)

        Routes to endings
          road (line 9)
            start in gate: trust 50
            "Nod" (line 3) -> hall: trust 55
            "Leave" (line 7) -> road: trust 55

        """,
    }
  })
}

test "a problem that the limit hides doesn't exit with 0" with scenarios {
  with_tool(() => {
    // The player who's kept either can't hug, or has all the trust there is already.
    (percent, requirement) = each((10, "requires trust > 90"), (100, ""))
    file = """
      trait trust 0..100 starts 0
      scene gate
        choice Kept -> hall: trust +{percent}%
        choice Left out -> hall: trust +96%
      scene hall
        choice Hug -> home: trust +10%
        choice Swear -> home: trust +100%
      ending home {requirement}
      """
    expect run_command("-", input: file).exit_code == 1
    expect run_command("- --max-states 1", input: file).exit_code == 3
  })
}

test "a story that can't be checked exits with 2" with scenarios {
  with_tool(() => {
    expect run_command("loop")
      == CommandResult { exit_code: 2, stderr: "loop:2: this choice makes a loop: a -> a\n" }
    expect run_command("none")
      == CommandResult { exit_code: 2, stderr: "storystat: \"none\": no such file or folder\n" }
    expect run_command("fork --max-states 0").exit_code == 2
    expect run_command("").exit_code == 2
  })
}

test "a report that can't be written exits with 2" with scenarios {
  with_tool(() => {
    process = start_command("fork")
    process.close_output()
    expect process.wait_for_exit(1m) == 2
  })
}

// What the reader accepts and refuses.

test "a file saved on Windows is read, with either spelling of a Polish letter" with scenarios {
  with_tool(() => {
    file = """
      \u{feff}trait żal 0..10 starts 5
      scene brama
        choice Wejdź -> wiez\u{307}a: z\u{307}al +50%
      ending dach requires żal >= 9
      scene wieża
        choice Wyżej -> dach: żal +25%

      """
    write_file("windows.story", file.replace("\n", "\r\n"))
    expect run_command("windows.story") == CommandResult {
      stdout: """
        3 scenes: 3 reachable, 0 unreachable, 0 undecided.
        Found 3 states, with rounding nearest.

        Routes to endings
          dach (line 4)
            start in brama: żal 5
            "Wejdź" (line 3) -> wieża: żal 8
            "Wyżej" (line 6) -> dach: żal 9

        """,
    }
  })
}

test "a loop that no player gets to is refused, with its line" with scenarios {
  with_tool(() => {
    write_file(
      "loop.story",
      """
        scene gate
          choice Leave -> road
        scene cellar
          choice Up -> attic
        scene attic
          choice Out -> road
          choice Down -> cellar
        ending road
        """,
    )
    expect run_command("loop.story") == CommandResult {
      exit_code: 2,
      stderr: "loop.story:7: this choice makes a loop: attic -> cellar -> attic\n",
    }
  })
}

test "a choice with a second arrow is refused, but other punctuation isn't" with scenarios {
  with_tool(() => {
    write_file(
      "gate.story",
      """
        rounding down
        trait trust 0..100 starts 50
        scene gate
          choice Go -> home: trust +30% # was -> home: trust +10%
        ending home requires trust >= 60
        """,
    )
    write_file(
      "map.story",
      """
        scene gate
          choice Wait -> hall
          choice Walk north->south -> hall
        ending hall
        """,
    )
    write_file(
      "door.story",
      """
        trait trust 0..100 starts 50
        scene gate
          # was: gate -> cellar -> hall
          choice Door #2 - say: 3 > 2 -> hall: trust +30%
        ending hall requires trust >= 60
        """,
    )

    message = "a choice has exactly one `->`, but this line has more\n"
    expect run_command("gate.story")
      == CommandResult { exit_code: 2, stderr: "gate.story:4: {message}" }
    expect run_command("map.story")
      == CommandResult { exit_code: 2, stderr: "map.story:3: {message}" }
    expect run_command("door.story") == CommandResult {
      stdout: """
        2 scenes: 2 reachable, 0 unreachable, 0 undecided.
        Found 2 states, with rounding nearest.

        Routes to endings
          hall (line 5)
            start in gate: trust 50
            "Door #2 - say: 3 > 2" (line 4) -> hall: trust 65

        """,
    }
  })
}

test "an `if` or a change before the arrow is refused, but other labels aren't" with scenarios {
  with_tool(() => {
    write_file(
      "bribe.story",
      """
        trait gold 0..30 starts 0
        scene gate
          choice Bribe him if gold >= 20 -> yard
        ending yard
        """,
    )
    write_file(
      "truth.story",
      """
        trait trust 0..100 starts 50
        scene gate
          choice Wait -> road
          choice Tell the truth: trust +20% -> hall
        ending hall requires trust >= 60
        ending road
        """,
    )
    write_file(
      "labels.story",
      """
        trait gold 0..30 starts 10
        trait trust 0..100 starts 50
        \u{c}
        scene a
          choice Ask if trust matters -> b
        scene b
          choice Buy a pass (gold -10) -> c: gold -10
        scene c
          choice Say: trust - it is all I have -> d: trust +20%
        scene d
          choice Ask if luck > 3 -> e
        ending e
        """,
    )

    advice = "but an `if` and changes go after the scene\n"
    expect run_command(each("bribe.story", "bribe.story --ignore gold")) == CommandResult {
      exit_code: 2,
      stderr: "bribe.story:3: this label tests or changes gold, {advice}",
    }

    expect run_command("truth.story") == CommandResult {
      exit_code: 2,
      stderr: "truth.story:4: this label tests or changes trust, {advice}",
    }

    expect run_command("labels.story") == CommandResult {
      stdout: """
        5 scenes: 5 reachable, 0 unreachable, 0 undecided.
        Found 5 states, with rounding nearest.

        Routes to endings
          e (line 12)
            start in a: gold 10, trust 50
            "Ask if trust matters" (line 5) -> b: gold 10, trust 50
            "Buy a pass (gold -10)" (line 7) -> c: gold 0, trust 50
            "Say: trust - it is all I have" (line 9) -> d: gold 0, trust 60
            "Ask if luck > 3" (line 11) -> e: gold 0, trust 60

        """,
    }
  })
}

test "a pasted line break is refused, even in a comment or a label" with scenarios {
  with_tool(() => {
    write_file(
      "pasted.story",
      """
        trait trust 0..100 starts 50
        scene a
          choice Stay -> e
          # too hard?\u{2028}  choice Beg -> e if trust >= 90
        ending e
        """,
    )
    write_file("tab.story", "scene a\n  choice Stay\u{b}here -> e\nending e\n")

    advice = "so delete it or start a new line there\n"
    expect run_command("pasted.story") == CommandResult {
      exit_code: 2,
      stderr: "pasted.story:4: this line has a line break (U+2028) in it, {advice}",
    }

    expect run_command("tab.story") == CommandResult {
      exit_code: 2,
      stderr: "tab.story:2: this line has a line break (U+000B) in it, {advice}",
    }
  })
}

test "a carriage return is refused if a vertical tab parts it from the line's end" with scenarios {
  with_tool(() => {
    write_file("return.story", "scene gate\n  choice Go -> yard\r\u{b}\nending yard\n")
    advice = "so save the file with LF or CR LF line ends\n"
    expect run_command("return.story") == CommandResult {
      exit_code: 2,
      stderr: "return.story:2: this line has a carriage return in it, {advice}",
    }
  })
}

test "a value outside its range, or a second change to a trait, is refused" with scenarios {
  with_tool(() => {
    write_file(
      "key.story",
      """
        trait key 0..1 starts 0
        scene hall
          choice Take one -> door: key = 1
          choice Take both -> door: key = 2
        ending door
        """,
    )
    write_file(
      "purse.story",
      """
        trait gold 0..50 starts 10
        scene hall
          choice Beg -> door: gold +5
          choice Gamble -> door: gold = 0, gold +5
        ending door
        """,
    )

    expect run_command("key.story")
      == CommandResult { exit_code: 2, stderr: "key.story:4: this choice sets key outside 0..1\n" }
    expect run_command("purse.story")
      == CommandResult { exit_code: 2, stderr: "purse.story:4: this choice changes gold twice\n" }
  })
}

test "neither a mistake nor its file's name can control the terminal" with scenarios {
  with_tool(() => {
    write_file("a\u{1b}[8m", "scene s \u{1b}[8m")
    expect run_command("a\u{1b}[8m") == CommandResult {
      exit_code: 2,
      stderr: "a\u{fffd}[8m:1: expected the end of the line, but found `\u{fffd}[8m`\n",
    }
  })
}

// Leaving traits out with --ignore.

const harbor = """
  rounding down
  trait trust 0..100 starts 50
  trait humor 0..100 starts 95
  scene harbor
    choice Help with the nets -> inn: trust +20%, humor +10%
    choice Tell a joke -> inn: humor -20%
    choice Say nothing -> inn
  scene inn
    choice Ask to stay -> home
    choice Leave -> road if trust < 60: trust -10%
  ending home requires trust >= 60
  ending road
  """

test "an ignored trait isn't followed, shown or judged" with scenarios {
  with_tool(() => {
    expect run_command("- --ignore humor", input: harbor) == CommandResult {
      stdout: """
        4 scenes: 4 reachable, 0 unreachable, 0 undecided.
        Found 5 states, with rounding down.
        Ignoring humor.

        Routes to endings
          home (line 11)
            start in harbor: trust 50
            "Help with the nets" (line 5) -> inn: trust 60
            "Ask to stay" (line 9) -> home: trust 60
          road (line 12)
            start in harbor: trust 50
            "Tell a joke" (line 6) -> inn: trust 50
            "Leave" (line 10) -> road: trust 45

        """,
    }
  })
}

test "ignored traits are named in the story's order, and the rest are still judged" with scenarios {
  with_tool(() => {
    file = """
      rounding down
      trait żal 0..100 starts 30
      trait trust 0..100 starts 85
      trait luck 0..9 starts 4
      trait gold 0..30 starts 10
      scene yard
        choice Praise him -> stairs: żal -10%, trust +12%, luck +1
        choice Pay him -> stairs if gold >= 10: luck = 0, gold -10
      scene stairs
        choice Take his hand -> top: żal +5%, trust +12%
        choice Buy the lamp -> shop if gold >= 20: gold -20
        choice Go home -> shop if gold >= 5: trust +5%, luck -2
      ending top requires trust >= 88
      ending shop
      """
    expect run_command("- --ignore luck --ignore żal --ignore luck", input: file) == CommandResult {
      exit_code: 1,
      stdout: """
        4 scenes: 3 reachable, 1 unreachable, 0 undecided.
        Found 4 states, with rounding down.
        Ignoring żal, luck.

        Dead scenes
          top (line 13)
            It requires trust >= 88. The closest a player comes is trust 87, gold 10.
            Rounding is the cause: without it, a player could get here.

        Dead choices
          "Buy the lamp" (line 11)
            It needs gold >= 20. The closest a player comes is trust 86, gold 10.
            It would be dead without rounding too.

        Scenes where a player gets stuck
          stairs (line 9)
            start in yard: trust 85, gold 10
            "Pay him" (line 8) -> stairs: trust 85, gold 0

        Choices that round to no effect for every player
          "Go home" (line 12): trust +5% does nothing at trust 86

        Routes to endings
          shop (line 14)
            start in yard: trust 85, gold 10
            "Praise him" (line 7) -> stairs: trust 86, gold 10
            "Go home" (line 12) -> shop: trust 86, gold 10

        """,
    }
  })
}

test "an ignored trait uses up none of the state limit" with scenarios {
  with_tool(() => {
    file = """
      rounding nearest
      trait mood 0..100 starts 50
      trait trust 0..100 starts 50
      scene fair
        choice Dance -> tent: mood +20%
        choice Drink -> tent: mood -20%
        choice Listen to her -> tent: trust +50%
      scene tent
        choice Propose -> wedding
        choice Slip away -> road if trust < 75
      ending wedding requires trust >= 75
      ending road
      """
    expect run_command(
      each("- --ignore mood --max-states 2", "--max-states 2 --ignore=mood -"),
      input: file,
    )
      == CommandResult {
        stdout: """
          4 scenes: 4 reachable, 0 unreachable, 0 undecided.
          Found 5 states, with rounding nearest.
          Ignoring mood.

          Routes to endings
            wedding (line 11)
              start in fair: trust 50
              "Listen to her" (line 7) -> tent: trust 75
              "Propose" (line 9) -> wedding: trust 75
            road (line 12)
              start in fair: trust 50
              "Dance" (line 5) -> tent: trust 50
              "Slip away" (line 10) -> road: trust 50

          """,
      }
  })
}

test "with every trait ignored, the report has no values" with scenarios {
  with_tool(() => {
    file = """
      rounding up
      trait mood 0..10 starts 5
      trait luck 0..10 starts 5
      scene gate
        choice Left -> field: mood +10%
        choice Right -> wood: luck -1
      ending field
      ending wood
      """
    expect run_command("- --ignore mood --ignore luck", input: file) == CommandResult {
      stdout: """
        3 scenes: 3 reachable, 0 unreachable, 0 undecided.
        Found 3 states, with rounding up.
        Ignoring mood, luck.

        Routes to endings
          field (line 7)
            start in gate
            "Left" (line 5) -> field
          wood (line 8)
            start in gate
            "Right" (line 6) -> wood

        """,
    }
  })
}

test "the lines about the state limit come after the ignored traits" with scenarios {
  with_tool(() => {
    file = """
      rounding down
      trait mood 0..100 starts 50
      trait trust 0..100 starts 50
      scene gate
        choice Leave -> road: mood = 0
        choice Bow -> hall: mood +10%, trust +20%
        choice Shout -> hall: mood -10%, trust -20%
      scene hall
        choice Ask for the crown -> crown
      ending crown requires trust >= 90
      ending road
      """
    expect run_command("- --ignore mood --max-states 1", input: file) == CommandResult {
      exit_code: 1,
      stdout: """
        4 scenes: 3 reachable, 0 unreachable, 1 undecided.
        Found 3 states, with rounding down.
        Ignoring mood.
        The state limit of 1 was hit in hall (line 8).
        Some findings may be missing. Raise the limit with --max-states.

        Undecided scenes
          crown (line 10)

        Undecided choices
          "Ask for the crown" (line 9)

        Scenes where a player gets stuck
          hall (line 8)
            start in gate: trust 50
            "Bow" (line 6) -> hall: trust 60

        Routes to endings
          road (line 11)
            start in gate: trust 50
            "Leave" (line 5) -> road: trust 50

        """,
    }
  })
}

test "at the limit, the traits that could still be ignored are named" with scenarios {
  with_tool(() => {
    file = """
      trait mood 0..100 starts 50
      trait key 0..1 starts 0
      trait luck 0..10 starts 5
      trait fear 0..20 starts 5
      scene hall
        choice Sing -> stair: mood +10
        choice Sulk -> stair: mood -10, fear +5, luck +1
      scene stair
        choice Leave it -> door
        choice Take it -> door: key = 1
      scene door
        choice Go -> road
        choice Unlock -> vault if key > 0
      ending road
      ending vault
      """
    expect run_command("- --max-states 2 --ignore luck", input: file) == CommandResult {
      exit_code: 3,
      stdout: """
        5 scenes: 4 reachable, 0 unreachable, 1 undecided.
        Found 7 states, with rounding nearest.
        Ignoring luck.
        The state limit of 2 was hit in door (line 11).
        Some findings may be missing. Raise the limit with --max-states.
        Or leave out a trait that nothing tests, with --ignore: mood, fear.

        Undecided scenes
          vault (line 15)

        Undecided choices
          "Unlock" (line 13)

        Routes to endings
          road (line 14)
            start in hall: mood 50, key 0, fear 5
            "Sing" (line 6) -> stair: mood 60, key 0, fear 5
            "Leave it" (line 9) -> door: mood 60, key 0, fear 5
            "Go" (line 12) -> road: mood 60, key 0, fear 5

        """,
    }

    advised = run_command("- --max-states 2 --ignore luck --ignore mood --ignore fear", input: file)
    expect advised.exit_code == 0
  })
}

test "a name that can't be ignored exits with 2, and says why" with scenarios {
  with_tool(() => {
    (name, message) = each(
      ("Humor", "`Humor`: the story has no such trait"),
      ("a\u{1b}[8m", "`a\u{fffd}[8m`: the story has no such trait"),
      ("trust", "`trust`: line 10 tests it, so it decides where players can go"),
    )
    expect run_command("- --ignore humor --ignore {name}", input: harbor)
      == CommandResult { exit_code: 2, stderr: "storystat: can't ignore {message}\n" }
    expect run_command("sound --ignore").exit_code == 2
  })
}

test "a trait can't be ignored even if every value passes its test" with scenarios {
  with_tool(() => {
    file = """
      trait mood 0..10 starts 5
      trait gold 0..30 starts 10
      scene gate
        choice Wait -> yard: mood -1
        choice Pay -> yard if gold >= 0: gold -10
      ending yard
      """
    reason = "line 5 tests it, so it decides where players can go"
    expect run_command("- --ignore mood --ignore gold", input: file)
      == CommandResult { exit_code: 2, stderr: "storystat: can't ignore `gold`: {reason}\n" }
  })
}

test "a mistake is refused even if it's about an ignored trait" with scenarios {
  with_tool(() => {
    expect run_command("- --ignore humor", input: harbor.replace("humor -20%", "humor = 101"))
      == CommandResult { exit_code: 2, stderr: "-:6: this choice sets humor outside 0..100\n" }
  })
}

test "a trait whose name looks like an option can be ignored" with scenarios {
  with_tool(() => {
    result = run_command("- --ignore -h", input: harbor.replace("humor", "-h"))
    expect result.exit_code == 0 and result.stdout.contains("\nIgnoring -h.\n")
  })
}

test "the help explains --ignore" with scenarios {
  with_tool(() => {
    expect run_command("--help").stdout.contains("--ignore TRAIT  leave out a trait")
  })
}
