// Prices each possible splice, so that the cheapest spanning tree has the look that was asked for.
import random
import ./grid { Direction, Point }
import ./loops { Loop }
import ./splices { Splice }
import ./swirls

pub type Style = spirals | stripes | wander

// The tree takes all that it can from one rank before it takes any from the next. Crossing between
// light and dark only where it must keeps the zones' outlines crisp.
type Rank = preferred | fallback | between_zones

// Splices of the same rank are ordered by a random number below this.
const rank_width = 1 << 24

// Stripes run along each row, and turn back at the ends, on the right and the left by turns.
fn is_on_stripe(centers: Set<Point>, from: Loop, to: Loop) -> Bool {
  if from.center.y == to.center.y { return true }
  end: Direction = if (from.center.y / from.spacing()) % 2 == 0 { :west } else { :east }
  not centers.has(from.next_center(end)) or not centers.has(to.next_center(end))
}

fn priced(
  loops: [Loop],
  choices: [Splice],
  edit rng: random.Rng,
  is_preferred: fn(Splice) -> Bool,
) -> List<u32> {
  choices.map(splice => {
    rank: Rank = if loops[splice.from].scale != loops[splice.to].scale {
      :between_zones
    } else if not splice.direction.is_diagonal() and is_preferred(splice) {
      :preferred
    } else {
      :fallback
    }

    u32(Int(rank) * rank_width + rng.below(rank_width))
  })
}

pub fn costs(style: Style, seed: Int, loops: [Loop], choices: [Splice]) -> List<u32> {
  claim result.size == choices.size

  var rng = random.new(seed)
  match style {
    :spirals => {
      packed = swirls.pack(loops, edit rng)
      priced(
        loops,
        choices,
        edit rng,
        splice => packed.is_on_arm(loops[splice.from].center, loops[splice.to].center),
      )
    }
    :stripes => {
      centers = Set.of(loops.map(item => item.center))
      priced(
        loops,
        choices,
        edit rng,
        splice => is_on_stripe(centers, loops[splice.from], loops[splice.to]),
      )
    }
    :wander => priced(loops, choices, edit rng, _ => true)
  }
}
