// oneline MASK [-o FILE] [--style STYLE] [--cell-size MM] [--seed N]
import cli
import io
import ./design
import ./mask
import ./picture { CellSize }
import ./styles { Style }

// Fills a shape with one closed, winding line, and draws it as SVG.
// The mask is text: # is a dark cell, + is a light one, and . or a space is outside the shape.
data Options {
  mask: cli.FileOrDash,        // the mask, or - for standard input
  out: cli.File?,              // save the SVG here instead of printing it
  style: Style = :spirals,     // how the line winds
  cell_size: CellSize = 10.0,  // the side of a cell, in millimeters
  seed: Int = 1,               // another number gives another design
}

Options is cli.Cli {
  mask as "MASK", out as "-o --out FILE", style as "-s --style", cell_size as "-c --cell-size MM"
}

// The design and the picture are made with the options that were given.
claim before design.fill(_, style, seed) {
  any cli.read<Options>(_, _, _, _, _) returned options {
    style == options.style and seed == options.seed
  }
}

claim before picture.svg(_, _, cell_size) {
  any cli.read<Options>(_, _, _, _, _) returned options { identical(cell_size, options.cell_size) }
}

fn read_mask(file: Path?, out: Path?) -> mask.Mask {
  if file is some(source) and out is some(target) and io.is_same_file(source, target) {
    fail OverwritesMask {}
  }

  // Standard input may be the output's file too, as in `oneline - -o mask < mask`.
  if file is none and out is some(target) and io.open_stdin() is some(input) {
    if io.stat(target) is some(existing) and existing.is_same_file(input.stat()) {
      fail OverwritesMask {}
    }

    return mask.parse(input.read_all())
  }

  mask.parse(io.reader_or_stdin(file).read_all())
}

type OverwritesMask {}

fn main() -> u8 {
  options = cli.read<Options>("oneline") catch e { return cli.report(e) }
  shape = read_mask(options.mask.path(), options.out?.path()) catch e {
    return match e {
      mask.MaskError(problem) => io.report(1, "oneline: {problem}")
      io.Error(problem) => io.report(2, "oneline: {problem}")
      OverwritesMask(_) => cli.report(cli.invalid("oneline", "--out would overwrite the mask"))
    }
  }

  filled = design.fill(shape, options.style, options.seed)
  svg = picture.svg(shape, filled, options.cell_size)
  io.save_or_print(options.out?.path(), add => add(svg)) catch e {
    return io.report(3, "oneline: couldn't write the picture: {e}")
  }

  io.print_error(picture.summary(filled, options.cell_size))
  0
}
