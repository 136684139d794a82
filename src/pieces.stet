// Draws runs of stitches whole, or in pieces if a viewer couldn't otherwise open the picture.
import markup
import ./hoop { Hoop }
import ./page { Page }
import ./runs { Run, Sewing }
import ./svg { hole_places, line_element, pair }

// librsvg gives up once it holds 10 MB of a file. It only lets go of what it has read if it's
// between elements near the end of a 4,000-byte block, which a longer run of blanks makes sure of.
const gap_size = 8192

// In bytes. A stitched picture over `whole` has its lines cut into pieces of about `piece`, with a
// gap after each, or after as many short lines as come to that size.
pub data SizeLimits { whole: Int = 9_500_000, piece: Int = 1_000_000 }

// A hole where one piece ends and the next begins, as a range of bytes in its run's path.
type Joint { start: Int, end: Int }

// A run as one closed path, with the places to cut it at if it has to be drawn in pieces.
type RunPath { text: Text, joints: List<Joint> }

fn RunPath.new(run: Run, hoop: Hoop, piece_size: Int) -> RunPath {
  var text = "M", joints = List<Joint>()
  var piece_start = text.size
  for i, hole in run.holes {
    if i > 0 { text.add(" L") }
    start = text.size
    text.add(pair(hoop.position(hole), hole_places))
    if text.size - piece_start >= piece_size and i < run.holes.size - 1 {
      joints.push(Joint { start, end: text.size })
      piece_start = start
    }
  }

  text.add(" Z")
  RunPath { text, joints }
}

// A short run stays one closed path. The pieces of any other are open.
fn RunPath.each_piece(self, piece_size: Int, add: fn(Str)) {
  if @text.size <= piece_size { return add(@text) }
  var start = "M".size
  for joint in @joints {
    add("M{@text[start..joint.end]}")
    start = joint.start
  }

  add("M{@text[start..].trim_suffix(" Z")}")
}

fn lines_in_pieces(take paths: List<RunPath>, lengths: [Text], piece_size: Int) -> List<Html> {
  var elements = List<Html>(), since_gap = 0
  for i, path in take paths {
    path.each_piece(piece_size, piece => {
      // Two round ends in one hole look just like the round corner at any other.
      elements.push(line_element(i, piece, lengths[i], caps: "round"))
      since_gap += piece.size
      if since_gap >= piece_size {
        elements.push("{" ".repeat(gap_size)}\n")
        since_gap = 0
      }
    })
  }

  elements
}

// How many bytes the picture would have with its lines whole. This draws the page and the lines'
// elements empty, only to measure them, which saves copying paths that may be hundreds of
// megabytes.
fn size_if_whole(page: Page, paths: [RunPath], lengths: [Text]) -> Int {
  var size = page.around([]).size
  for i, path in paths {
    size += line_element(i, "", lengths[i]).text().size + path.text.size
  }

  size
}

// Returns the page's SVG with the runs on it. `lengths` has the length that each one's title gives.
pub fn draw(page: Page, sewing: Sewing, lengths: [Text], limits: SizeLimits) -> Text {
  paths = sewing.runs.map(run => RunPath(run, sewing.hoop, limits.piece))
  lines = if size_if_whole(page, paths, lengths) > limits.whole {
    lines_in_pieces(paths, lengths, limits.piece)
  } else {
    List.filled_by(paths.size, i => line_element(i, paths[i].text, lengths[i]))
  }

  page.around(lines)
}
