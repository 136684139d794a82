// oneline MASK [-o FILE] [--style STYLE] [--cell-size MM] [--seed N]
//   [--stitches FILE [--stitch-length MM] [--lock N]]
import cli
import io
import ./design { Design }
import ./dst
import ./grid { CellSize }
import ./hoop { Hoop }
import ./locks { LockCount }
import ./mask { Mask }
import ./outputs
import ./picture
import ./runs { Sewing }
import ./stitches { StitchLength, min_cell_size }
import ./styles { Style }

const default_stitch_length = 2.5

// Fills a shape with one closed, winding line, and draws it as SVG.
// The mask is text: # is a dark cell, + is a light one, and . or a space is outside the shape.
data Options {
  mask: cli.FileOrDash,          // the mask, or - for standard input
  out: cli.File?,                // save the SVG here instead of printing it
  style: Style = :spirals,       // how the line winds
  cell_size: CellSize = 10.0,    // the side of a cell, in millimeters
  seed: Int = 1,                 // another number gives another design
  stitches: cli.File?,           // also save a Tajima DST file here, and draw its stitches
  stitch_length: StitchLength?,  // the longest stitch, in millimeters (2.5 by default)
  lock: LockCount?,              // begin and end each line with N short lock stitches (1 to 10)
}
  where stitches is not none or stitch_length is none or lock is none,
    "--stitch-length and --lock need --stitches",
    stitches is not none or stitch_length is none, "--stitch-length needs --stitches",
    stitches is not none or lock is none, "--lock needs --stitches",
    stitches is none or cell_size >= min_cell_size, "--cell-size must be 5 or more with --stitches"

Options is cli.Cli {
  mask as "MASK",
  out as "-o --out FILE",
  style as "-s --style",
  cell_size as "-c --cell-size MM",
  stitches as "--stitches FILE",
  stitch_length as "--stitch-length MM",
  lock as "--lock N"
}

// The design and the picture are made with the options that were given.
claim before design.fill(_, style, seed) {
  any cli.read<Options>(_, _, _, _, _) returned options {
    style == options.style and seed == options.seed
  }
}

claim before picture.smooth(_, _, cell_size) {
  any cli.read<Options>(_, _, _, _, _) returned options { identical(cell_size, options.cell_size) }
}

claim before picture.stitched(_, _, cell_size, _, _) {
  any cli.read<Options>(_, _, _, _, _) returned options { identical(cell_size, options.cell_size) }
}

claim before stitches.sew(_, _, longest, lock) {
  any cli.read<Options>(_, _, _, _, _) returned options {
    identical(longest, options.stitch_length else 2.5) and lock == options.lock
  }
}

// The stitches that are drawn are ones that were encoded for the machine.
claim before picture.stitched(_, _, _, sewing, _) { dst.encode(sewing.runs) returned _ }

// A file is only replaced once it's been checked.
claim before io.save_or_print(out, _) {
  if out is some(file) { last outputs.is_other_kind(file, _) returned false }
}

type NothingToSew {}

fn sew(shape: Mask, filled: Design, options: Options) -> Sewing {
  if filled.curves.is_empty() { fail NothingToSew {} }
  hoop = Hoop(shape, options.cell_size)
  longest = options.stitch_length else default_stitch_length

  // The encoder would refuse these too, but there may be more of them than fit in memory.
  if stitches.fewest(filled.curves, hoop, longest) > dst.max_records { fail dst.TooLarge.records }
  stitches.sew(filled.curves, hoop, longest, options.lock)
}

// Draws the design, and sews it if --stitches asks for that. Returns the summary.
fn write_outputs(shape: Mask, filled: Design, options: Options) -> Text {
  out = options.out?.path()
  stitch_file = options.stitches else {
    smooth = picture.smooth(shape, filled, options.cell_size)
    outputs.write_picture(out, smooth.svg)
    return smooth.summary
  }

  sewing = sew(shape, filled, options)
  contents = dst.encode(sewing.runs)
  stitched = picture.stitched(shape, filled, options.cell_size, sewing)
  outputs.write_both(out, stitched.svg, stitch_file.path(), contents)
  stitched.summary
}

fn main() -> u8 {
  options = cli.read<Options>("oneline") catch e { return cli.report(e) }
  shape = mask.parse(io.reader_or_stdin(options.mask.path()).read_all()) catch e {
    return match e {
      mask.MaskError(problem) => io.report(1, "oneline: {problem}")
      io.Error(problem) => io.report(2, "oneline: {problem}")
    }
  }

  filled = design.fill(shape, options.style, options.seed)
  summary = write_outputs(shape, filled, options) catch e {
    return match e {
      NothingToSew(_) => io.report(1, "oneline: nothing to sew: all of the shape is too narrow")
      outputs.Clash(clash) => cli.report(cli.invalid("oneline", clash.message))
      dst.TooLarge(problem) => io.report(2, "oneline: {problem}")
      outputs.WriteError(problem) => io.report(3, "oneline: {problem}")
    }
  }

  io.print_error(summary)
  0
}
