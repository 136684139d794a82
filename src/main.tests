// These tests run the real main on a simulated machine. Those of --lock are in locks.tests, and
// those of saving are in outputs.tests.
import math { tau }
import server/scenarios { CommandResult, read_file, read_file_bytes, run_command, write_file }
import ./judges/inspect { Side }
import ./judges/machine
import ./judges/readback
import ./judges/sewn { Tenths }
import ./samples { examples }

pub const kite = "++\n++##\n"
const square = "++++++\n".repeat(6)

const ring =
  "..........\n" + "..++++++++\n".repeat(2) + "..++....++\n".repeat(2) + "..++++++++\n".repeat(2)

pub const old_picture = "<svg>old</svg>"
pub const old_stitches = "LA:old design\r"

pub fn with_tool(scene: fn()) {
  files: [(Str, [u8])] = [
    ("kite", kite),
    ("square", square),
    ("ring", ring),
    ("typo", "##\n#x\n"),
    ("old.svg", old_picture),
    ("old.dst", old_stitches),
  ]
  scenarios.run(main, autostart: false, files: files, scene)
}

// The command fails in this way, and changes none of the files that the tests name as outputs.
pub fn check_refused(command: Str, exit_code: Int, message: Str) {
  refused = run_command(command)
  expect refused.exit_code == exit_code and refused.stdout == ""
  expect refused.stderr.contains(message)
  expect read_file("old.svg") == old_picture and read_file("old.dst") == old_stitches
  expect read_file("kite") == kite and read_file_bytes("new") is none
}

// The command draws the picture that its options ask for.

test "prints the picture or saves it, and sums it up on standard error" with scenarios {
  with_tool(() => {
    printed = run_command("kite")
    expect printed.exit_code == 0 and printed.stdout.starts_with("<svg ")
    expect printed.stderr == "1 line, total length 15.7 mm, 2 cells unfilled\n"
    expect run_command("-", input: kite) == printed
    expect run_command("kite -o kite.svg") == CommandResult { stderr: printed.stderr }
    expect read_file("kite.svg") == printed.stdout
    expect run_command("kite --cell-size 20").stderr.contains("31.4 mm")
  })
}

test "the summary gives the lines, their length and any unfilled cells" with scenarios {
  with_tool(() => {
    for (input, options, summary) in [
      ("\u{feff}++\r\n++##\r\n", "", "1 line, total length 15.7 mm, 2 cells unfilled\n"),
      ("++\n++\n  ++\n  ++\n", "-c 1000", "2 lines, total length 3.142 m\n"),
      ("+#+\n", "", "0 lines, total length 0.0 mm, 3 cells unfilled\n"),
    ] {
      write_file("mine", input)
      for source in ["mine", "-"] {
        expect run_command("{source} {options} -o m.svg", input)
          == CommandResult { stderr: summary }
      }
    }
  })
}

test "a seed repeats its design, and another seed changes it" with scenarios {
  with_tool(() => {
    expect run_command("square --seed 5") == run_command("square --seed 5")
    expect run_command("square --seed 5").stdout != run_command("square --seed -6").stdout
  })
}

// Names the style of a picture's one line by its look. Stripes run mostly across the page, and a
// spiral makes more than two whole turns without once turning the other way.
fn look_of(svg: Str) -> Text {
  [path] = readback.paths_in(svg) else panic("not one line")
  var across = 0.0
  for i in 1..path.size { across += (path[i].x - path[i - 1].x).abs() }
  if across > 0.8 * inspect.length_of(path) { return "stripes" }
  bends = inspect.bends_of(path).filter(angle => angle.abs() > 0.01)
  is_coiled = bends.chunks_by(angle => angle > 0.0).any(run => run.sum().abs() > 2.25 * tau)
  if is_coiled { "spirals" } else { "wander" }
}

test "the picture has the style that was asked for, and spirals by default" with scenarios {
  with_tool(() => {
    for symbol in ["+", "#"] {
      input = "{symbol.repeat(12)}\n".repeat(12)
      expect look_of(run_command("-", input).stdout) == "spirals"
      expect run_command("-", input) == run_command("- -s spirals -c 10 --seed 1", input)
      for style in ["spirals", "stripes", "wander"] {
        expect look_of(run_command("- --style {style}", input).stdout) == style
        expect look_of(run_command("- -s {style} --seed 2", input).stdout) == style
      }
    }
  })
}

test "the page is printed at the cell size that was asked for" with scenarios {
  with_tool(() => {
    page = readback.page_of(run_command("kite --cell-size 25").stdout)
    expect (page.millimeters - page.size * 25.0).length() < 1e-9
  })
}

// With --stitches, the stitch file, the picture and the summary agree.

pub fn saved_runs(name: Str) -> List<List<Tenths>> {
  machine.runs_in(read_file_bytes(name) else panic("{name} wasn't saved"))
}

// Judges the saved stitches by the smooth line, and the picture and the summary by those stitches.
// Returns their average length in millimeters.
pub fn check_sewn(
  text: Str,
  options: Str,
  cell_size: F64,
  longest: F64?,
  lock: Int? = none,
) -> F64 {
  length_option = longest.map(length => " --stitch-length {length}") else ""
  lock_option = lock.map(count => " --lock {count}") else ""
  ran = run_command("- {options} --stitches old.dst{length_option}{lock_option}", input: text)
  expect ran.exit_code == 0
  runs = saved_runs("old.dst")
  smooth = readback.paths_in(run_command("- {options}", input: text).stdout)
  sewn.check_runs(text, runs, smooth, cell_size, longest else 2.5)
  if lock is some(count) { sewn.check_locks(runs, count, cell_size, longest else 2.5) }

  page = readback.page_of(ran.stdout)
  (origin, shown) = (readback.origin_in(ran.stdout), readback.holes_in(ran.stdout))
  expect shown.map(run => run.size) == runs.map(run => run.size)
  for line, run in runs {
    for i, (x, y) in run {
      printed = (shown[line][i] - origin).times(page.millimeters).over(page.size)
      expect (printed.x - F64(x) / 10.0).abs() < 0.002 and (printed.y + F64(y) / 10.0).abs() < 0.002
    }
  }

  holes = runs.flat_map(run => copy run[1..])
  width = F64(holes.map(hole => hole.0.abs()).max() else 0) / 5.0
  height = F64(holes.map(hole => hole.1.abs()).max() else 0) / 5.0
  expect ran.stderr.contains(
    "m, {holes.size} stitches, hoop {width.to_fixed(1)} by {height.to_fixed(1)} mm"
  )
  expect ran.stderr.trim() == readback.between(ran.stdout, "<title>", "<")
  expect readback.is_length_of(readback.between(ran.stderr, "total length ", ","), shown, cell_size)
  shown.sum(run => inspect.length_of(run)) * cell_size / F64(holes.size)
}

test "the machine sews what the picture shows" (width: Side, height: Side, style: Style, seed: u32)
    with scenarios {
  text = inspect.random_mask(width, height, seed)
  if inspect.regions_of(text).is_empty() { return }
  (cell_size, longest) = each((5.0, 1.0), (12.7, 3.33), (20.0, 12.0))
  with_tool(() => {
    _ = check_sewn(text, "-s {style.name} --seed {seed} -c {cell_size}", cell_size, longest)
  })
}

test "the example in README.md prints what it shows" with scenarios {
  with_tool(() => {
    for (name, contents) in examples { write_file("examples/{name}", contents) }
    expect run_command("examples/leaf.txt -o leaf.svg")
      == CommandResult { stderr: "1 line, total length 604.5 mm, 1 cell unfilled\n" }
    expect run_command("examples/leaf.txt -o leaf.svg --stitches leaf.dst --lock 4")
      == CommandResult {
        stderr: "1 line, total length 592.6 mm, 249 stitches, hoop 65.0 by 55.0 mm, 1 cell unfilled\n",
      }
  })
}

test "at the defaults, the examples average over 2 mm a stitch" with scenarios {
  set_time_limit(120s)
  with_tool(() => {
    for (_, contents) in examples {
      expect check_sewn(contents.utf8_lossy(), "", 10.0, none) > 2.0
    }
  })
}

test "a ring with blanks around it needs only its own hoop, and two regions get two runs"
    with scenarios {
  with_tool(() => {
    one = run_command("ring -c 20 -o ring.svg --stitches ring.dst")
    expect one.exit_code == 0 and one.stdout == ""
    expect one.stderr.contains(" stitches, hoop 130.0 by 90.0 mm")
    expect read_file("ring.svg") == run_command("ring -c 20 --stitches again.dst").stdout
    expect saved_runs("ring.dst") == saved_runs("again.dst")

    two = run_command(
      "- -c 5 -s wander --stitch-length 12 -o two.svg --stitches two.dst",
      input: "+++.###\n++++###\n+++.###\n",
    )
    expect two.exit_code == 0 and two.stdout == "" and two.stderr.contains("2 lines, total length")
    expect saved_runs("two.dst").size == 2
  })
}

// A bad mask or a bad option is refused.

test "a bad mask exits with 1, and leaves the old picture alone" with scenarios {
  with_tool(() => {
    message = "oneline: line 2, column 2: expected # (dark), + (light), or . or a space (outside)\n"
    expect run_command("typo -o old.svg") == CommandResult { exit_code: 1, stderr: message }
    expect read_file("old.svg") == old_picture
    expect run_command("-", input: "") == CommandResult {
      exit_code: 1,
      stderr: "oneline: the mask has no # (dark) or + (light) cells\n",
    }
  })
}

test "a bad option or a missing file exits with 2" with scenarios {
  with_tool(() => {
    expect run_command("x")
      == CommandResult { exit_code: 2, stderr: "oneline: \"x\": no such file or folder\n" }
    for option in ["-c 0", "-c -1", "-c nan", "-c inf", "-s plaid", "--seed 1.5", "-o ./kite"] {
      refused = run_command("kite {option}")
      expect refused.exit_code == 2 and refused.stdout == ""
    }

    expect read_file("kite") == kite
  })
}

test "a run that's refused writes nothing" with scenarios {
  with_tool(() => {
    write_file("tab", "++\n++\t\n")
    write_file("blank", ". .\n..\n")
    write_file("thin", "+#+\n")
    write_file("wide", "++++\n++++\n")
    write_file("dense", "{"#".repeat(100)}\n".repeat(100))
    check_refused("tab -o new", 1, "line 2, column 3")
    check_refused("blank -o new", 1, "the mask has no # (dark) or + (light) cells")
    check_refused("kite --stitch-length 3", 2, "--stitch-length")
    check_refused("kite -o old.svg --stitch-length 2.5", 2, "--stitch-length")
    check_refused("kite --stitches new --stitch-length 0.99", 2, "--stitch-length")
    check_refused("kite --stitches new --stitch-length 12.01", 2, "--stitch-length")
    check_refused("kite --stitches new --stitch-length nan", 2, "--stitch-length")
    check_refused("kite -c 4.9 --stitches new", 2, "--cell-size")
    check_refused("wide -c 10000 --stitches new", 2, "too large")
    check_refused("dense -c 10000 -o old.svg --stitches old.dst --stitch-length 1", 2, "too large")
    check_refused("thin --stitches new", 1, "nothing to sew")
    check_refused("thin -o old.svg --stitches old.dst", 1, "nothing to sew")
  })
}
