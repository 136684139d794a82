// Words the two rows of text below the shape.
import ./design { Design }
import ./grid { CellSize, millimeters }
import ./hoop { steps_per_mm }
import ./runs { Run, reach_of }

// The summary measures what's drawn, and the legend explains its marks.
pub data Caption { summary: Text, legend: Text }

// This is an estimate, since the viewer picks the font.
pub fn Caption.width_in_ems(self) -> F64 { 0.65 * F64(max(@summary.size, @legend.size)) }

pub fn length_text(units: F64, cell_size: CellSize) -> Text {
  length = millimeters(units, cell_size)
  if length < 1000.0 { "{length.to_fixed(1)} mm" } else { "{(length / 1000.0).to_fixed(3)} m" }
}

// The smallest rectangle that's centered on the origin and holds every hole.
fn hoop_text(runs: [Run]) -> Text {
  reach = reach_of(runs)
  width = F64(2 * max(reach.left, reach.right)) / steps_per_mm
  height = F64(2 * max(reach.up, reach.down)) / steps_per_mm
  "{width.to_fixed(1)} by {height.to_fixed(1)} mm"
}

// `more_facts` and `more_marks` go in the middle of the summary and the legend.
fn caption_of(design: Design, length: Str, more_facts: Str = "", more_marks: Str = "") -> Caption {
  var summary = "{design.curves.size.with_noun("line", "lines")}, total length {length}{more_facts}"
  if not design.unfilled.is_empty() {
    summary.add(", {design.unfilled.size.with_noun("cell", "cells")} unfilled")
  }

  var legend = "Start at a green dot.{more_marks}"
  if not design.unfilled.is_empty() or not design.pinches.is_empty() {
    legend.add(" Parts marked in red are too narrow to sew.")
  }

  Caption { summary, legend }
}

pub fn smooth(design: Design, length: Str) -> Caption { caption_of(design, length) }

pub fn stitched(design: Design, length: Str, runs: [Run]) -> Caption {
  caption_of(
    design,
    length,
    more_facts: ", {runs.sum(run => run.stitch_count())} stitches, hoop {hoop_text(runs)}",
    more_marks: " The blue cross is the origin: center the hoop on it.",
  )
}
