import server/scenarios { CommandResult, run_command, start_command, write_file }

// It has every kind of line, so `stet test --thorough` damages each of them.
const example: [u8] = embed "../examples/latarnia.story"
const example_report: [u8] = embed "../examples/latarnia.report"

const fork = """
  trait trust 0..100 starts 50
  scene gate
    choice Nod -> hall: trust +10%
    choice Smile -> hall: trust +25%
  scene hall
    choice Stay -> friends
  ending friends requires trust > 60
  """

// The same, with a way out for the player who only nods.
const sound = fork.replace("-> friends", "-> friends\n  choice Leave -> road") + "\nending road"

fn with_tool(scene: fn()) {
  files: [(Str, [u8])] = [
    ("fork", fork),
    ("sound", sound),
    ("loop", "scene a\nchoice Again -> a\n"),
  ]
  scenarios.run(main, autostart: false, files: files, scene)
}

test "a sound story exits with 0, from a file or standard input" with scenarios {
  with_tool(() => {
    expected = CommandResult {
      stdout: """
        4 scenes: 4 reachable, 0 unreachable, 0 undecided.
        Found 6 states, with rounding nearest.

        Routes to endings
          friends (line 8)
            start in gate: trust 50
            "Smile" (line 4) -> hall: trust 63
            "Stay" (line 6) -> friends: trust 63
          road (line 9)
            start in gate: trust 50
            "Nod" (line 3) -> hall: trust 55
            "Leave" (line 7) -> road: trust 55

        """,
    }

    expect run_command("sound") == expected
    expect run_command("-", input: sound) == expected
  })
}

test "a player who gets stuck exits with 1" with scenarios {
  with_tool(() => {
    expect run_command("fork") == CommandResult {
      exit_code: 1,
      stdout: """
        3 scenes: 3 reachable, 0 unreachable, 0 undecided.
        Found 4 states, with rounding nearest.

        Scenes where a player gets stuck
          hall (line 5)
            start in gate: trust 50
            "Nod" (line 3) -> hall: trust 55

        Routes to endings
          friends (line 7)
            start in gate: trust 50
            "Smile" (line 4) -> hall: trust 63
            "Stay" (line 6) -> friends: trust 63

        """,
    }
  })
}

test "the example gets its report" with scenarios {
  with_tool(() => {
    write_file("example", example)
    result = run_command("example")
    expect result.exit_code == 1 and result.stdout.bytes == example_report
  })
}

test "a dead scene exits with 1, even beside an undecided one" with scenarios {
  with_tool(() => {
    result = run_command(each("-", "- --max-states 1"), input: "{sound}\nending lost")
    expect result.exit_code == 1 and result.stdout.contains("Dead scenes\n  lost (line 10)\n")
  })
}

test "an undecided scene exits with 3" with scenarios {
  with_tool(() => {
    expect run_command("- --max-states 1", input: sound) == CommandResult {
      exit_code: 3,
      stdout: """
        4 scenes: 3 reachable, 0 unreachable, 1 undecided.
        Found 3 states, with rounding nearest.
        The state limit of 1 was hit in hall (line 5).
        Some findings may be missing. Raise the limit with --max-states.

        Undecided scenes
          friends (line 8)

        Undecided choices
          "Stay" (line 6)

        Routes to endings
          road (line 9)
            start in gate: trust 50
            "Nod" (line 3) -> hall: trust 55
            "Leave" (line 7) -> road: trust 55

        """,
    }
  })
}

test "a problem that the limit hides doesn't exit with 0" with scenarios {
  with_tool(() => {
    // The player who's kept either can't hug, or has all the trust there is already.
    (percent, requirement) = each((10, "requires trust > 90"), (100, ""))
    file = """
      trait trust 0..100 starts 0
      scene gate
        choice Kept -> hall: trust +{percent}%
        choice Left out -> hall: trust +96%
      scene hall
        choice Hug -> home: trust +10%
        choice Swear -> home: trust +100%
      ending home {requirement}
      """
    expect run_command("-", input: file).exit_code == 1
    expect run_command("- --max-states 1", input: file).exit_code == 3
  })
}

test "a story that can't be checked exits with 2" with scenarios {
  with_tool(() => {
    expect run_command("loop")
      == CommandResult { exit_code: 2, stderr: "loop:2: this choice makes a loop: a -> a\n" }
    expect run_command("none")
      == CommandResult { exit_code: 2, stderr: "storystat: \"none\": no such file or folder\n" }
    expect run_command("fork --max-states 0").exit_code == 2
    expect run_command("").exit_code == 2
  })
}

test "a choice with a second arrow is refused, but other punctuation isn't" with scenarios {
  with_tool(() => {
    write_file(
      "gate.story",
      """
        rounding down
        trait trust 0..100 starts 50
        scene gate
          choice Go -> home: trust +30% # was -> home: trust +10%
        ending home requires trust >= 60
        """,
    )
    write_file(
      "map.story",
      """
        scene gate
          choice Wait -> hall
          choice Walk north->south -> hall
        ending hall
        """,
    )
    write_file(
      "door.story",
      """
        trait trust 0..100 starts 50
        scene gate
          # was: gate -> cellar -> hall
          choice Door #2 - say: 3 > 2 -> hall: trust +30%
        ending hall requires trust >= 60
        """,
    )

    message = "a choice has exactly one `->`, but this line has more\n"
    expect run_command("gate.story")
      == CommandResult { exit_code: 2, stderr: "gate.story:4: {message}" }
    expect run_command("map.story")
      == CommandResult { exit_code: 2, stderr: "map.story:3: {message}" }
    expect run_command("door.story") == CommandResult {
      stdout: """
        2 scenes: 2 reachable, 0 unreachable, 0 undecided.
        Found 2 states, with rounding nearest.

        Routes to endings
          hall (line 5)
            start in gate: trust 50
            "Door #2 - say: 3 > 2" (line 4) -> hall: trust 65

        """,
    }
  })
}

test "a value outside its range, or a second change to a trait, is refused" with scenarios {
  with_tool(() => {
    write_file(
      "key.story",
      """
        trait key 0..1 starts 0
        scene hall
          choice Take one -> door: key = 1
          choice Take both -> door: key = 2
        ending door
        """,
    )
    write_file(
      "purse.story",
      """
        trait gold 0..50 starts 10
        scene hall
          choice Beg -> door: gold +5
          choice Gamble -> door: gold = 0, gold +5
        ending door
        """,
    )

    expect run_command("key.story")
      == CommandResult { exit_code: 2, stderr: "key.story:4: this choice sets key outside 0..1\n" }
    expect run_command("purse.story")
      == CommandResult { exit_code: 2, stderr: "purse.story:4: this choice changes gold twice\n" }
  })
}

test "neither a mistake nor its file's name can control the terminal" with scenarios {
  with_tool(() => {
    write_file("a\u{1b}[8m", "scene s \u{1b}[8m")
    expect run_command("a\u{1b}[8m") == CommandResult {
      exit_code: 2,
      stderr: "a\u{fffd}[8m:1: expected the end of the line, but found `\u{fffd}[8m`\n",
    }
  })
}

test "a report that can't be written exits with 2" with scenarios {
  with_tool(() => {
    process = start_command("fork")
    process.close_output()
    expect process.wait_for_exit(1m) == 2
  })
}
