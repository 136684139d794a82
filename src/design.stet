// Takes a mask through each step, from loops to finished lines.
import ./curves { Curve }
import ./lines
import ./loops
import ./mask { Cell, Mask, Pinch }
import ./splices
import ./styles { Style }

// There's one curve for each region, starting from the top left.
pub data Design { curves: List<Curve>, unfilled: List<Cell>, pinches: List<Pinch> }

pub fn fill(mask: Mask, style: Style, seed: Int) -> Design {
  placed = loops.place(mask)
  choices = splices.possible(placed)
  chosen = splices.spanning_trees(choices, styles.costs(style, seed, placed, choices))
  Design {
    curves: lines.follow(placed, chosen).map(line => curves.rounded(line)),
    unfilled: mask.unfilled_cells(),
    pinches: mask.pinches(),
  }
}
