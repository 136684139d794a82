// Prices each possible splice, so that the cheapest spanning tree has the look that was asked for.
import random
import ./loops { Loop }
import ./splices { Splice }

pub type Style = wander

// The tree takes all that it can from one rank before it takes any from the next.
type Rank = preferred | fallback | between_zones

// Splices of the same rank are ordered by a random number below this.
const rank_width = 1 << 24

pub fn costs(_style: Style, seed: Int, loops: [Loop], choices: [Splice]) -> List<u32> {
  claim result.size == choices.size

  var rng = random.new(seed)
  choices.map(splice => {
    // Crossing between light and dark only where it must keeps the zones' outlines crisp.
    rank: Rank = if loops[splice.from].scale != loops[splice.to].scale {
      :between_zones
    } else if splice.direction.is_diagonal() {
      :fallback
    } else {
      :preferred
    }

    u32(Int(rank) * rank_width + rng.below(rank_width))
  })
}
