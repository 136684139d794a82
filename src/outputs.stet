// Saves or prints the picture and the stitch file, without harm to any other file.
import file_details
import io

// Why a place can't be used, even though it could be written.
pub table Clash | message: LogLine {
  out_kind      | "--out would overwrite another kind of file"
  stitches_kind | "--stitches would overwrite another kind of file"
  same_file     | "--stitches names the same file as --out, and would overwrite it"
  same_stream   | "--stitches names the place where standard output goes, so the picture needs --out"
}

// A file of an output's own kind begins with its `mark`.
table Output  | noun: LogLine | mark: Str | other_kind: Clash {
  picture     | "picture"     | "<svg"    | :out_kind
  stitch_file | "stitch file" | "LA:"     | :stitches_kind
}

pub type WriteError { output: Output, problem: io.Error }

WriteError is Shown {
  fn text(self) -> LogLine { "couldn't write the {@output.noun}: {@problem}" }
}

// Turns any io.Error from `work` into a WriteError that names this output. If one attempt is inside
// another, the inner one gives the name.
fn Output.attempt<T, E>(self, work: fn() -> T fails io.Error | E) -> T {
  work() catch io.Error(problem) { fail WriteError { output: self, problem } }
}

// Whether this is a regular file that isn't empty and doesn't begin with `mark`.
pub fn is_other_kind(file: Path, mark: Str) -> Bool {
  if io.stat(file)?.kind != :file { return false }
  var reader = io.reader(file)
  reader.fill(mark.size) > 0 and not reader.buffered().starts_with(mark)
}

fn Output.check_kind(self, place: Path?) {
  if place is some(file) and @attempt(() => is_other_kind(file, @mark)) { fail @other_kind }
}

fn are_one_file(out: Path, stitch_file: Path) -> Bool {
  old_picture = Output.picture.attempt(() => io.stat(out))
  if old_picture is not none or io.stat(stitch_file) is not none {
    return io.is_same_file(out, stitch_file)
  }

  // New files can only be compared by their full paths. A save follows a link to a new file too.
  a = Output.picture.attempt(() => file_details.resolve_link(out))
  b = file_details.resolve_link(stitch_file)
  io.is_within(a, b) and io.is_within(b, a)
}

// /dev/tty is a device of its own, which passes all that it gets to the terminal.
fn is_standard_output(file: Path) -> Bool {
  io.is_same_file(file, "/dev/stdout")
    or (Terminal.is_terminal(:output) and io.is_same_file(file, "/dev/tty"))
}

fn check_apart(out: Path?, stitch_file: Path) {
  Output.stitch_file.attempt(() => {
    if out is some(file) and are_one_file(file, stitch_file) { fail Clash.same_file }
    if out is none and is_standard_output(stitch_file) { fail Clash.same_stream }
  })
}

// Prints the picture if there's no `out`.
pub fn write_picture(out: Path?, svg: Str) {
  Output.picture.check_kind(out)
  Output.picture.attempt(() => io.save_or_print(out, add => add(svg)))
}

pub fn write_both(out: Path?, svg: Str, stitch_file: Path, contents: [u8]) {
  // Both places are checked before either is written, since what goes into a pipe can't be taken
  // back.
  check_apart(out, stitch_file)
  Output.picture.check_kind(out)
  Output.stitch_file.check_kind(stitch_file)

  // The stitch file is begun first and put in place last. So a bad place for it is found before the
  // picture is touched, and a picture that fails leaves the old stitch file.
  Output.stitch_file.attempt(() => io.save_or_print(stitch_file, add => {
    add(contents)
    if out is none {
      // Any other way of printing would let a closed pipe end the run quietly, with nothing saved.
      Output.picture.attempt(() => io.write_stdout(svg))
    } else {
      // This checks `out` again. If the stitches go to a pipe, they may have had a long wait.
      write_picture(out, svg)
    }
  }))
}
