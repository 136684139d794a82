// oneline MASK [-o FILE] [--style STYLE] [--cell-size MM] [--seed N]
import cli
import io
import ./design
import ./mask
import ./picture { CellSize }
import ./styles { Style }

// Fills a shape with one closed, winding line, and draws it as SVG.
// The mask is text: # is a dark cell, + is a light one, and . or a space is outside the shape.
data Options {
  mask: cli.FileOrDash,        // the mask, or - for standard input
  out: cli.File?,              // save the SVG here instead of printing it
  style: Style = :spirals,     // how the line winds
  cell_size: CellSize = 10.0,  // the side of a cell, in millimeters
  seed: Int = 1,               // another number gives another design
}

Options is cli.Cli {
  mask as "MASK", out as "-o --out FILE", style as "-s --style", cell_size as "-c --cell-size MM"
}

// The design and the picture are made with the options that were given.
claim before design.fill(_, style, seed) {
  any cli.read<Options>(_, _, _, _, _) returned options {
    style == options.style and seed == options.seed
  }
}

claim before picture.svg(_, _, cell_size, _) {
  any cli.read<Options>(_, _, _, _, _) returned options { identical(cell_size, options.cell_size) }
}

// A file is only replaced once it's been found not to be a mask.
claim before io.save_or_print(out, _) {
  if out is some(file) { last holds_mask(file) returned false }
}

// This reads by lines, so that it can stop at the top of a large old picture.
fn holds_mask(file: Path) -> Bool {
  if io.stat(file)?.kind != :file { return false }
  var reader = io.reader(file), has_cells = false
  while reader.read_line() is some(row) {
    _ = mask.parse(row) catch e {
      if e == :empty { continue }
      return false
    }

    has_cells = true
  }

  has_cells
}

type OverwritesMask {}

// This goes by what's in the file, since a pipe doesn't say where the run's own mask came from.
fn write_picture(out: Path?, svg: Str) {
  if out is some(file) and holds_mask(file) { fail OverwritesMask {} }
  io.save_or_print(out, add => add(svg))
}

fn main() -> u8 {
  options = cli.read<Options>("oneline") catch e { return cli.report(e) }
  shape = mask.parse(io.reader_or_stdin(options.mask.path()).read_all()) catch e {
    return match e {
      mask.MaskError(problem) => io.report(1, "oneline: {problem}")
      io.Error(problem) => io.report(2, "oneline: {problem}")
    }
  }

  filled = design.fill(shape, options.style, options.seed)
  write_picture(options.out?.path(), picture.svg(shape, filled, options.cell_size)) catch e {
    return match e {
      OverwritesMask(_) => cli.report(cli.invalid("oneline", "--out would overwrite a mask"))
      io.Error(problem) => io.report(3, "oneline: couldn't write the picture: {problem}")
    }
  }

  io.print_error(picture.summary(filled, options.cell_size, none))
  0
}
