// The quilter's grid: which cells are in the shape, how dark they are, and where the line has room.
//
// Cell (x, y) is column x of row y, counting from 0 at the top left. Crossing (x, y) is the point
// where the grid's lines meet at that cell's top left corner.

pub type Tone = outside | light | dark

pub data Cell { x: Int, y: Int }

// Rows keep the lengths that they were typed with, and all that lies beyond them is outside.
pub type Mask { pub readonly rows: List<List<Tone>> }

pub type MaskError = not_text | unknown_symbol(line: Int, column: Int) | empty

MaskError is Shown {
  fn text(self) -> LogLine {
    match self {
      :not_text => "the mask isn't UTF-8 text"
      :unknown_symbol(line, column) =>
        "line {line}, column {column}: expected # (dark), + (light), or . or a space (outside)"
      :empty => "the mask has no # (dark) or + (light) cells"
    }
  }
}

table tone_of(symbol: Char) -> Tone? {
  '#'        => :dark
  '+'        => :light
  '.' or ' ' => :outside
  else       => none
}

pub fn parse(input: [u8]) -> Mask {
  text = input.utf8() else fail MaskError.not_text
  var rows = List<List<Tone>>()
  for y, line in text.trim_prefix("\u{feff}").lines() {
    var row = List<Tone>()
    for symbol in line.chars {
      row.push(tone_of(symbol) else fail MaskError.unknown_symbol(y + 1, row.size + 1))
    }

    rows.push(row)
  }

  if rows.all(row => row.all(tone => tone == :outside)) { fail MaskError.empty }
  Mask { rows }
}

pub fn Mask.width(self) -> Int { @rows.map(row => row.size).max() else 0 }

pub fn Mask.height(self) -> Int { @rows.size }

pub fn Mask.tone(self, x: Int, y: Int) -> Tone {
  if 0 <= y < @rows.size and 0 <= x < @rows[y].size { @rows[y][x] } else { :outside }
}

pub fn Mask.has(self, x: Int, y: Int) -> Bool { @tone(x, y) != :outside }

// Whether the line can circle crossing (x, y), which takes all four of the cells that meet there.
pub fn Mask.has_room_at(self, x: Int, y: Int) -> Bool {
  @has(x, y) and @has(x - 1, y) and @has(x, y - 1) and @has(x - 1, y - 1)
}

pub fn Mask.is_usable(self, x: Int, y: Int) -> Bool {
  @has_room_at(x, y)
    or @has_room_at(x + 1, y)
    or @has_room_at(x, y + 1)
    or @has_room_at(x + 1, y + 1)
}

pub spec fn is_in_shape(mask: Mask, x: Int, y: Int) -> Bool {
  0 <= y < mask.rows.size and 0 <= x < mask.rows[y].size and mask.rows[y][x] != :outside
}

// Whether the 2 by 2 block of cells around crossing (x, y) is in the shape.
pub spec fn has_block(mask: Mask, x: Int, y: Int) -> Bool {
  is_in_shape(mask, x, y) and is_in_block(mask, x, y, -1, -1)
}

// Whether the cell is in a corner of a 2 by 2 block of the shape, which reaches out by (dx, dy).
spec fn is_in_block(mask: Mask, x: Int, y: Int, dx: Int, dy: Int) -> Bool {
  is_in_shape(mask, x + dx, y)
    and is_in_shape(mask, x, y + dy)
    and is_in_shape(mask, x + dx, y + dy)
}

pub spec fn is_too_narrow(mask: Mask, x: Int, y: Int) -> Bool {
  is_in_shape(mask, x, y)
    and not is_in_block(mask, x, y, -1, -1)
    and not is_in_block(mask, x, y, 1, -1)
    and not is_in_block(mask, x, y, -1, 1)
    and not is_in_block(mask, x, y, 1, 1)
}

// Returns the cells of the shape that are too narrow for the line to enter and return.
pub fn Mask.unfilled_cells(self) -> List<Cell> {
  claim every cell: Cell { result.has(cell) == is_too_narrow(self, cell.x, cell.y) }

  var cells = List<Cell>()
  for y, row in @rows {
    for x in 0..row.size {
      invariant every cell: Cell {
        cells.has(cell)
          == ((cell.y < y or cell.y == y and cell.x < x) and is_too_narrow(self, cell.x, cell.y))
      }

      if @has(x, y) and not @is_usable(x, y) { cells.push(Cell { x, y }) }
    }
  }

  cells
}

// A gap that's one cell wide, between two usable cells. It's the top or the left side of `cell`.
pub data Pinch { cell: Cell, side: Side }

pub type Side = top | left

spec fn is_wide(mask: Mask, x: Int, y: Int) -> Bool {
  is_in_shape(mask, x, y) and not is_too_narrow(mask, x, y)
}

// Whether the cells on both sides of the gap are usable, though no 2 by 2 block holds them both.
spec fn is_pinched(mask: Mask, gap: Pinch) -> Bool {
  (x, y) = (gap.cell.x, gap.cell.y)
  is_wide(mask, x, y) and not is_in_block(mask, x, y, -1, -1) and match gap.side {
    :top => is_wide(mask, x, y - 1) and not is_in_block(mask, x, y, 1, -1)
    :left => is_wide(mask, x - 1, y) and not is_in_block(mask, x, y, -1, 1)
  }
}

// Returns the places where wide parts touch, but the line has no room to pass from one to the
// other. No cell is unfilled there, so without a mark nothing would show why the thread has to be
// cut.
pub fn Mask.pinches(self) -> List<Pinch> {
  claim every gap: Pinch { result.has(gap) == is_pinched(self, gap) }

  var found = List<Pinch>()
  for y, row in @rows {
    for x in 0..row.size {
      invariant every gap: Pinch {
        found.has(gap)
          == ((gap.cell.y < y or gap.cell.y == y and gap.cell.x < x) and is_pinched(self, gap))
      }

      if @has_room_at(x, y) or not @is_usable(x, y) { continue }
      cell = Cell { x, y }
      if @is_usable(x, y - 1) and not @has_room_at(x + 1, y) {
        found.push(Pinch { cell, side: :top })
      }

      if @is_usable(x - 1, y) and not @has_room_at(x, y + 1) {
        found.push(Pinch { cell, side: :left })
      }
    }
  }

  found
}
