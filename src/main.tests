// These tests run the real main on a simulated machine.
import server/scenarios { CommandResult, check_all_or_nothing, read_file, run_command }

const kite = "++\n++##\n"
const square = "++++++\n".repeat(6)

fn with_tool(scene: fn()) {
  files: [(Str, [u8])] = [
    ("kite", kite),
    ("square", square),
    ("typo", "##\n#x\n"),
    ("old.svg", "an old picture"),
  ]
  scenarios.run(main, autostart: false, files: files, scene)
}

test "prints the picture or saves it, and sums it up on standard error" with scenarios {
  with_tool(() => {
    printed = run_command("kite")
    expect printed.exit_code == 0 and printed.stdout.starts_with("<svg ")
    expect printed.stderr == "1 line, total length 15.7 mm, 2 cells unfilled\n"
    expect run_command("-", input: kite) == printed
    expect run_command("kite -o kite.svg") == CommandResult { stderr: printed.stderr }
    expect read_file("kite.svg") == printed.stdout
    expect run_command("kite --cell-size 20").stderr.contains("31.4 mm")
  })
}

test "a seed repeats its design, and another seed changes it" with scenarios {
  with_tool(() => {
    expect run_command("square --seed 5") == run_command("square --seed 5")
    expect run_command("square --seed 5").stdout != run_command("square --seed -6").stdout
  })
}

test "a bad mask exits with 1, and leaves the old picture alone" with scenarios {
  with_tool(() => {
    message = "oneline: line 2, column 2: expected # (dark), + (light), or . or a space (outside)\n"
    expect run_command("typo -o old.svg") == CommandResult { exit_code: 1, stderr: message }
    expect read_file("old.svg") == "an old picture"
    expect run_command("-", input: "") == CommandResult {
      exit_code: 1,
      stderr: "oneline: the mask has no # (dark) or + (light) cells\n",
    }
  })
}

test "a bad option or a missing file exits with 2" with scenarios {
  with_tool(() => {
    expect run_command("x")
      == CommandResult { exit_code: 2, stderr: "oneline: \"x\": no such file or folder\n" }
    for option in ["-c 0", "-c -1", "-c nan", "-c inf", "-s plaid", "--seed 1.5", "-o ./kite"] {
      refused = run_command("kite {option}")
      expect refused.exit_code == 2 and refused.stdout == ""
    }

    expect read_file("kite") == kite
  })
}

test "a picture that can't be saved exits with 3" with scenarios {
  with_tool(() => {
    expect run_command("kite -o nowhere/kite.svg").exit_code == 3
  })
}

test "whatever fails, the saved picture is the old one or the new one" with scenarios {
  with_tool(() => check_all_or_nothing("kite -o old.svg"))
}
