// These run the command on a simulated disk. The scripts in test/ add real links and pipes.
import server/scenarios {
  CommandResult, check_all_or_nothing, read_file, read_file_bytes, run_command, write_file,
}
import ./judges/inspect { Side }
import ./main { check_refused, kite, old_picture, old_stitches, saved_runs, with_tool }

// Neither output replaces a file of another kind.

test "an output replaces just an empty file, or one of its own kind" (rest: List<u8>)
    with scenarios {
  (option, mark) = each(("--out", "<svg"), ("--stitches", "LA:"))
  with_tool(() => {
    expect run_command("kite {option} fresh").exit_code == 0
    for start in ["", "\n", "<svg", "<sv", "<SVG", " <svg", "\u{feff}<svg", "<?xml", "LA:", "LA"] {
      for contents in [copy start.bytes, concat([start, rest])] {
        write_file("mine", contents)
        ran = run_command("kite {option} mine")
        if contents.is_empty() or contents.starts_with(mark) {
          expect ran.exit_code == 0 and read_file_bytes("mine") == read_file_bytes("fresh")
        } else {
          expect read_file_bytes("mine") == contents
          expect ran.exit_code == 2 and ran.stdout == ""
          expect ran.stderr.contains("{option} would overwrite")
        }
      }
    }
  })
}

test "a run replaces what an earlier one saved, but not with the other output" with scenarios {
  with_tool(() => {
    write_file("m.svg", "")
    for _ in 0..2 {
      expect run_command("- -o m.svg --stitches old.dst", input: "++\n++\n") == CommandResult {
        stderr: "1 line, total length 15.1 mm, 7 stitches, hoop 4.6 by 5.0 mm\n",
      }
    }

    expect run_command("kite -o old.dst").stderr.contains("--out would overwrite")
    expect run_command("kite --stitches m.svg").stderr.contains("--stitches would overwrite")
  })
}

// The run can't tell where piped text came from, or what was done to it on the way.
test "no run saves over a mask, however it gets its own" (width: Side, height: Side, seed: u32)
    with scenarios {
  text = inspect.random_mask(width, height, seed)
  saved = each(text, "\u{feff}{text.replace("\n", "\r\n")}", "{" \n".repeat(3000)}{text.trim()}")
  with_tool(() => {
    write_file("mine", saved)
    for (source, input) in [
      ("mine", ""),
      ("-", saved),
      ("-", text.replace("+", "#")),
      ("kite", ""),
    ] {
      refused = run_command("{source} -o mine", input)
      expect read_file("mine") == saved
      expect refused.exit_code == 2 and refused.stderr.contains("overwrite")
    }
  })
}

test "a mask with one slip is kept" with scenarios {
  in_utf16: List<u8> = [0xff, 0xfe, '+', 0, '+', 0, '\n', 0, '+', 0, '+', 0]
  typed = each(copy "##\t\n##\n".bytes, copy "Patch\n++\n++\n".bytes, in_utf16)
  option = each("--out", "--stitches")
  with_tool(() => {
    write_file("mine", typed)
    for source in ["kite", "-"] {
      expect run_command("{source} {option} mine", input: kite) == CommandResult {
        exit_code: 2,
        stderr: "oneline: {option} would overwrite another kind of file (see --help)\n",
      }

      expect read_file_bytes("mine") == typed
    }
  })
}

test "if either place holds another kind of file, neither is written" with scenarios {
  with_tool(() => {
    check_refused("square --stitches kite", 2, "--stitches")
    check_refused("kite -o old.svg --stitches kite", 2, "--stitches")
    check_refused("kite -o kite --stitches old.dst", 2, "--out")
    check_refused("kite -o old.dst", 2, "--out would overwrite")
    check_refused("kite -o old.dst --stitches old.svg", 2, "--out would overwrite")
    check_refused("kite -o typo --stitches new", 2, "--out would overwrite")
    check_refused("kite -o new --stitches old.svg", 2, "--stitches would overwrite")
  })
}

// The two outputs never go to one place.

test "two names for one file are refused" with scenarios {
  with_tool(() => {
    check_refused("kite -o new --stitches ./new", 2, "--stitches")
    check_refused("kite -o ./old.svg --stitches old.svg", 2, "--stitches")
  })
}

test "the stitch file can't go to a terminal that shows the picture" with scenarios {
  with_tool(() => {
    write_file("/dev/tty", "")
    refused = run_command("kite --stitches /dev/tty", has_terminal: true)
    expect refused.exit_code == 2 and read_file("/dev/tty") == ""
    expect run_command("kite --stitches old.dst", has_terminal: true).exit_code == 0
  })
}

// A save that fails is reported, and leaves no file half written.

// Plays the scene with each kind of path that can be neither read nor written.
fn with_broken_path(scene: fn(Str)) {
  broken = each("nowhere/file", "typo/file", ".", "long".repeat(100), "locked", "closed/file")
  with_tool(() => {
    for name in ["locked", "closed/file"] { write_file(name, "") }
    scenarios.main_host().edit_disk(disk => { disk.denied = ["locked", "closed", "closed/file"] })
    scene(broken)
  })
}

test "the exit code says whether it's the mask or the picture that can't be reached"
    with scenarios {
  with_broken_path(broken => {
    expect run_command("{broken} -o old.svg").exit_code == 2
    for source in ["kite", "-"] {
      failed = run_command("{source} -o {broken}", input: kite)
      expect failed.exit_code == 3 and failed.stderr.contains("couldn't write the picture")
    }
  })
}

test "if either output can't be reached, neither is written" with scenarios {
  with_broken_path(broken => {
    for (options, output) in [
      ("-o {broken} --stitches old.dst", "picture"),
      ("-o old.svg --stitches {broken}", "stitch file"),
      ("--stitches {broken}", "stitch file"),
    ] {
      failed = run_command("kite {options}")
      expect failed.exit_code == 3 and failed.stdout == ""
      expect failed.stderr.contains("couldn't write the {output}")
      expect read_file("old.svg") == old_picture and read_file("old.dst") == old_stitches
    }
  })
}

test "a missing folder for one output leaves no new file for the other" with scenarios {
  with_tool(() => {
    check_refused("kite -o nowhere/m.svg --stitches new", 3, "couldn't write the picture")
    check_refused("kite --stitches nowhere/m.dst", 3, "couldn't write the stitch file")
  })
}

test "wherever the disk fills up, the old stitch file is kept" with scenarios {
  room = each(0..30) * 100
  with_tool(() => {
    scenarios.main_host().edit_disk(disk => { disk.free_bytes = room })
    exit_code = run_command("kite -o old.svg --stitches old.dst").exit_code
    if exit_code == 0 {
      expect room > 1000 and saved_runs("old.dst").size == 1
    } else {
      expect room < 2900 and exit_code == 3 and read_file("old.dst") == old_stitches
    }
  })
}

test "whatever fails, the saved picture is the old one or the new one" with scenarios {
  with_tool(() => check_all_or_nothing("kite -o old.svg"))
}

test "whatever fails, the saved stitch file is the old one or the new one" with scenarios {
  with_tool(() => check_all_or_nothing("kite --stitches old.dst"))
}
