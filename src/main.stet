// oneline MASK [-o FILE] [--style STYLE] [--cell-size MM] [--seed N]
//   [--stitches FILE [--stitch-length MM] [--lock N]]
import cli
import file_details
import io
import ./design { Design }
import ./dst
import ./grid { CellSize }
import ./hoop { Hoop }
import ./locks { LockCount }
import ./mask { Mask }
import ./picture
import ./runs { Sewing }
import ./stitches { StitchLength, min_cell_size }
import ./styles { Style }

const default_stitch_length = 2.5

// Fills a shape with one closed, winding line, and draws it as SVG.
// The mask is text: # is a dark cell, + is a light one, and . or a space is outside the shape.
data Options {
  mask: cli.FileOrDash,          // the mask, or - for standard input
  out: cli.File?,                // save the SVG here instead of printing it
  style: Style = :spirals,       // how the line winds
  cell_size: CellSize = 10.0,    // the side of a cell, in millimeters
  seed: Int = 1,                 // another number gives another design
  stitches: cli.File?,           // also save a Tajima DST file here, and draw its stitches
  stitch_length: StitchLength?,  // the longest stitch, in millimeters (2.5 by default)
  lock: LockCount?,              // begin and end each line with N short lock stitches (1 to 10)
}
  where stitches is not none or stitch_length is none or lock is none,
    "--stitch-length and --lock need --stitches",
    stitches is not none or stitch_length is none, "--stitch-length needs --stitches",
    stitches is not none or lock is none, "--lock needs --stitches",
    stitches is none or cell_size >= min_cell_size, "--cell-size must be 5 or more with --stitches"

Options is cli.Cli {
  mask as "MASK",
  out as "-o --out FILE",
  style as "-s --style",
  cell_size as "-c --cell-size MM",
  stitches as "--stitches FILE",
  stitch_length as "--stitch-length MM",
  lock as "--lock N"
}

// The design and the picture are made with the options that were given.
claim before design.fill(_, style, seed) {
  any cli.read<Options>(_, _, _, _, _) returned options {
    style == options.style and seed == options.seed
  }
}

claim before picture.smooth(_, _, cell_size) {
  any cli.read<Options>(_, _, _, _, _) returned options { identical(cell_size, options.cell_size) }
}

claim before picture.stitched(_, _, cell_size, _, _) {
  any cli.read<Options>(_, _, _, _, _) returned options { identical(cell_size, options.cell_size) }
}

claim before stitches.sew(_, _, longest, lock) {
  any cli.read<Options>(_, _, _, _, _) returned options {
    identical(longest, options.stitch_length else 2.5) and lock == options.lock
  }
}

// The stitches that are drawn are ones that were encoded for the machine.
claim before picture.stitched(_, _, _, sewing, _) { dst.encode(sewing.runs) returned _ }

// A file is only replaced once it's been checked.
claim before io.save_or_print(out, _) {
  if out is some(file) { last is_other_kind(file, _) returned false }
}

// Whether this is a regular file that isn't empty and doesn't begin with `mark`.
fn is_other_kind(file: Path, mark: Str) -> Bool {
  if io.stat(file)?.kind != :file { return false }
  var reader = io.reader(file)
  reader.fill(mark.size) > 0 and not reader.buffered().starts_with(mark)
}

table Clash     | message: LogLine {
  out_kind      | "--out would overwrite another kind of file"
  stitches_kind | "--stitches would overwrite another kind of file"
  same_file     | "--stitches names the same file as --out, and would overwrite it"
  same_stream   | "--stitches names the place where standard output goes, so the picture needs --out"
}

type NothingToSew {}
type PictureError { problem: io.Error }

// This goes by what's in the file, since a pipe doesn't say where the run's own mask came from.
fn check_out(out: Path?) {
  file = out else return
  is_other = is_other_kind(file, "<svg") catch problem { fail PictureError { problem } }
  if is_other { fail Clash.out_kind }
}

fn are_one_file(out: Path, stitch_file: Path) -> Bool {
  old_picture = io.stat(out) catch problem { fail PictureError { problem } }
  if old_picture is not none or io.stat(stitch_file) is not none {
    return io.is_same_file(out, stitch_file)
  }

  // New files can only be compared by their full paths. A save follows a link to a new file too.
  a = file_details.resolve_link(out) catch problem { fail PictureError { problem } }
  b = file_details.resolve_link(stitch_file)
  io.is_within(a, b) and io.is_within(b, a)
}

// /dev/tty is a device of its own, which passes all that it gets to the terminal.
fn is_standard_output(file: Path) -> Bool {
  io.is_same_file(file, "/dev/stdout")
    or (Terminal.is_terminal(:output) and io.is_same_file(file, "/dev/tty"))
}

fn write_picture(out: Path?, svg: Str) {
  check_out(out)
  io.save_or_print(out, add => add(svg)) catch problem { fail PictureError { problem } }
}

fn write_both(out: Path?, svg: Str, stitch_file: Path, contents: [u8]) {
  if out is some(file) and are_one_file(file, stitch_file) { fail Clash.same_file }
  if out is none and is_standard_output(stitch_file) { fail Clash.same_stream }
  check_out(out)
  if is_other_kind(stitch_file, "LA:") { fail Clash.stitches_kind }

  // The stitch file is begun first and put in place last. So a bad place for it is found before the
  // picture is touched, and a picture that fails leaves the old stitch file.
  io.save_or_print(stitch_file, add => {
    add(contents)
    if out is none {
      // Any other way of printing would let a closed pipe end the run quietly, with nothing saved.
      io.write_stdout(svg) catch problem { fail PictureError { problem } }
    } else {
      write_picture(out, svg)
    }
  })
}

fn sew(shape: Mask, filled: Design, options: Options) -> Sewing {
  if filled.curves.is_empty() { fail NothingToSew {} }
  hoop = Hoop(shape, options.cell_size)
  longest = options.stitch_length else default_stitch_length

  // The encoder would refuse these too, but there may be more of them than fit in memory.
  if stitches.fewest(filled.curves, hoop, longest) > dst.max_records { fail dst.TooLarge.records }
  stitches.sew(filled.curves, hoop, longest, options.lock)
}

// Returns the summary.
fn write_outputs(shape: Mask, filled: Design, options: Options) -> Text {
  out = options.out?.path()
  stitch_file = options.stitches else {
    smooth = picture.smooth(shape, filled, options.cell_size)
    write_picture(out, smooth.svg)
    return smooth.summary
  }

  sewing = sew(shape, filled, options)
  contents = dst.encode(sewing.runs)
  stitched = picture.stitched(shape, filled, options.cell_size, sewing)
  write_both(out, stitched.svg, stitch_file.path(), contents)
  stitched.summary
}

fn main() -> u8 {
  options = cli.read<Options>("oneline") catch e { return cli.report(e) }
  shape = mask.parse(io.reader_or_stdin(options.mask.path()).read_all()) catch e {
    return match e {
      mask.MaskError(problem) => io.report(1, "oneline: {problem}")
      io.Error(problem) => io.report(2, "oneline: {problem}")
    }
  }

  filled = design.fill(shape, options.style, options.seed)
  summary = write_outputs(shape, filled, options) catch e {
    return match e {
      NothingToSew(_) => io.report(1, "oneline: nothing to sew: all of the shape is too narrow")
      Clash(clash) => cli.report(cli.invalid("oneline", clash.message))
      dst.TooLarge(problem) => io.report(2, "oneline: {problem}")
      PictureError(failed) => io.report(3, "oneline: couldn't write the picture: {failed.problem}")
      io.Error(problem) => io.report(3, "oneline: couldn't write the stitch file: {problem}")
    }
  }

  io.print_error(summary)
  0
}
