// These tests run the real main on a simulated machine.
import math { tau }
import server/scenarios { CommandResult, check_all_or_nothing, read_file, run_command, write_file }
import ./inspect { Side }
import ./readback

const kite = "++\n++##\n"
const square = "++++++\n".repeat(6)

fn with_tool(scene: fn()) {
  files: [(Str, [u8])] = [
    ("kite", kite),
    ("square", square),
    ("typo", "##\n#x\n"),
    ("old.svg", "an old picture"),
  ]
  scenarios.run(main, autostart: false, files: files, scene)
}

test "prints the picture or saves it, and sums it up on standard error" with scenarios {
  with_tool(() => {
    printed = run_command("kite")
    expect printed.exit_code == 0 and printed.stdout.starts_with("<svg ")
    expect printed.stderr == "1 line, total length 15.7 mm, 2 cells unfilled\n"
    expect run_command("-", input: kite) == printed
    expect run_command("kite -o kite.svg") == CommandResult { stderr: printed.stderr }
    expect read_file("kite.svg") == printed.stdout
    expect run_command("kite --cell-size 20").stderr.contains("31.4 mm")
  })
}

test "a seed repeats its design, and another seed changes it" with scenarios {
  with_tool(() => {
    expect run_command("square --seed 5") == run_command("square --seed 5")
    expect run_command("square --seed 5").stdout != run_command("square --seed -6").stdout
  })
}

// Names the style of a picture's one line by its look. Stripes run mostly across the page, and a
// spiral makes more than two whole turns without once turning the other way.
fn look_of(svg: Str) -> Text {
  [path] = readback.paths_in(svg) else panic("not one line")
  var across = 0.0
  for i in 1..path.size { across += (path[i].x - path[i - 1].x).abs() }
  if across > 0.8 * inspect.length_of(path) { return "stripes" }
  bends = inspect.bends_of(path).filter(angle => angle.abs() > 0.01)
  is_coiled = bends.chunks_by(angle => angle > 0.0).any(run => run.sum().abs() > 2.25 * tau)
  if is_coiled { "spirals" } else { "wander" }
}

test "the picture has the style that was asked for, and spirals by default" with scenarios {
  with_tool(() => {
    for symbol in ["+", "#"] {
      input = "{symbol.repeat(12)}\n".repeat(12)
      expect look_of(run_command("-", input).stdout) == "spirals"
      expect run_command("-", input) == run_command("- -s spirals -c 10 --seed 1", input)
      for style in ["spirals", "stripes", "wander"] {
        expect look_of(run_command("- --style {style}", input).stdout) == style
        expect look_of(run_command("- -s {style} --seed 2", input).stdout) == style
      }
    }
  })
}

test "the page is printed at the cell size that was asked for" with scenarios {
  with_tool(() => {
    page = readback.page_of(run_command("kite --cell-size 25").stdout)
    expect (page.millimeters - page.size * 25.0).length() < 1e-9
  })
}

test "a bad mask exits with 1, and leaves the old picture alone" with scenarios {
  with_tool(() => {
    message = "oneline: line 2, column 2: expected # (dark), + (light), or . or a space (outside)\n"
    expect run_command("typo -o old.svg") == CommandResult { exit_code: 1, stderr: message }
    expect read_file("old.svg") == "an old picture"
    expect run_command("-", input: "") == CommandResult {
      exit_code: 1,
      stderr: "oneline: the mask has no # (dark) or + (light) cells\n",
    }
  })
}

// The run can't tell where piped text came from, or what was done to it on the way.
test "no run saves over a mask, however it gets its own" (width: Side, height: Side, seed: u32)
    with scenarios {
  text = inspect.random_mask(width, height, seed)
  saved = each(text, "\u{feff}{text.replace("\n", "\r\n")}", "{" \n".repeat(3000)}{text.trim()}")
  with_tool(() => {
    write_file("mine", saved)
    for (source, input) in [
      ("mine", ""),
      ("-", saved),
      ("-", text.replace("+", "#")),
      ("kite", ""),
    ] {
      refused = run_command("{source} -o mine", input)
      expect read_file("mine") == saved
      expect refused.exit_code == 2 and refused.stderr.contains("overwrite")
    }
  })
}

test "a file that isn't a mask is replaced" with scenarios {
  contents = each("", "\n", ". .\n", "##\nnotes\n", "<svg>\n##\n</svg>\n")
  with_tool(() => {
    for source in ["kite", "-"] {
      write_file("old.svg", contents)
      expect run_command("{source} -o old.svg", input: kite).exit_code == 0
      expect read_file("old.svg") == run_command("kite").stdout
    }
  })
}

test "a bad option or a missing file exits with 2" with scenarios {
  with_tool(() => {
    expect run_command("x")
      == CommandResult { exit_code: 2, stderr: "oneline: \"x\": no such file or folder\n" }
    for option in ["-c 0", "-c -1", "-c nan", "-c inf", "-s plaid", "--seed 1.5", "-o ./kite"] {
      refused = run_command("kite {option}")
      expect refused.exit_code == 2 and refused.stdout == ""
    }

    expect read_file("kite") == kite
  })
}

test "the exit code says whether it's the mask or the picture that can't be reached"
    with scenarios {
  broken = each("nowhere/file", "typo/file", ".", "long".repeat(100), "locked", "closed/file")
  with_tool(() => {
    for name in ["locked", "closed/file"] { write_file(name, "") }
    scenarios.main_host().edit_disk(disk => { disk.denied = ["locked", "closed", "closed/file"] })
    expect run_command("{broken} -o old.svg").exit_code == 2
    for source in ["kite", "-"] {
      failed = run_command("{source} -o {broken}", input: kite)
      expect failed.exit_code == 3 and failed.stderr.contains("couldn't write the picture")
    }
  })
}

test "a picture that can't be saved exits with 3" with scenarios {
  with_tool(() => {
    expect run_command("kite -o nowhere/kite.svg").exit_code == 3
  })
}

test "whatever fails, the saved picture is the old one or the new one" with scenarios {
  with_tool(() => check_all_or_nothing("kite -o old.svg"))
}
