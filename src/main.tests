import server/scenarios { run_command }

fn with_program(scene: fn()) { scenarios.run(main, autostart: false, scene) }

test "a mountain's number replays the same game" with scenarios {
  with_program(() => {
    played = run_command("--mountain 7", input: "dig\ndig survey\n")
    expect played.exit_code == 0 and played.stdout.contains("== Week 3 of")
    expect run_command("-m 7", input: "d d\r\nd s") == played
    expect run_command("-m 8", input: "dig\ndig survey\n") != played
  })
}

test "questions and mistakes take no time, and nothing is read after quit" with scenarios {
  with_program(() => {
    played = run_command("", input: "help\nreport\n\nblast\nquit\ndig\n")
    expect played.exit_code == 0 and not played.stdout.contains("== Week 2")
    expect played.stdout.ends_with("or type help.\nYou leave the mountain to someone else.\n")
  })
}

test "the deadline ends the program" with scenarios {
  with_program(() => {
    played = run_command("-m 7", input: "rest\n".repeat(60))
    expect played.exit_code == 0 and played.stdout.count("OUT OF TIME") == 1
    expect played.stdout.contains("Your faces were 1800 m short")
  })
}

test "a bad mountain number is refused" with scenarios {
  with_program(() => {
    for number in ["x", "-1", "4294967296"] {
      refused = run_command("-m {number}")
      expect refused.exit_code == 2 and refused.stdout == ""
    }
  })
}
