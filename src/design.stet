// Takes a mask through each step, from loops to finished lines.
import ./curves { Curve }
import ./lines { Line }
import ./loops
import ./mask { Cell, Mask, Pinch, has_block }
import ./splices
import ./stretches { Spot }
import ./styles { Style }

// There's one curve for each region, starting from the top left.
pub data Design { curves: List<Curve>, unfilled: List<Cell>, pinches: List<Pinch> }

// Returns the lines before their corners are rounded. Rounding them is only tested.
pub fn sharp_lines(mask: Mask, style: Style, seed: Int) -> List<Line> {
  // No line crosses, touches or retraces itself.
  claim every line in result {
    every spot: Spot { line.passes(spot) <= 1 }
  }

  // No two lines even enter the same cell.
  claim every j in 0..result.size {
    every i in 0..j {
      every x: Int, y: Int { not (result[i].visits(x, y) and result[j].visits(x, y)) }
    }
  }

  // One line visits all four cells of each block. Blocks that overlap share a cell, and so their
  // line, which gives each region exactly one.
  claim every x: Int, y: Int {
    if has_block(mask, x, y) {
      any line in result { line.visits_block(x, y) }
    }
  }

  // A line is always inside a block, so it never leaves the mask or passes to another region.
  claim every line in result {
    every spot: Spot {
      if line.passes(spot) > 0 {
        any x: Int, y: Int { has_block(mask, x, y) and spot.is_inside_block(x, y) }
      }
    }
  }

  // There's no spare line.
  claim every line in result {
    any x: Int, y: Int { has_block(mask, x, y) and line.visits_block(x, y) }
  }

  placed = loops.place(mask)
  choices = splices.possible(placed)
  chosen = splices.spanning_trees(choices, styles.costs(style, seed, placed, choices))
  found = lines.follow(placed, chosen)
  proof splices.trees_span(placed, choices, chosen)
  proof lines.each_region_has_one_line(mask, placed, chosen, found)
  found
}

pub fn fill(mask: Mask, style: Style, seed: Int) -> Design {
  claim result.curves.size == sharp_lines(mask, style, seed).size
  claim result.unfilled == mask.unfilled_cells() and result.pinches == mask.pinches()

  Design {
    curves: sharp_lines(mask, style, seed).map(line => curves.rounded(line)),
    unfilled: mask.unfilled_cells(),
    pinches: mask.pinches(),
  }
}
