// The geometry of boxes and discs. Rows and columns count from the top left of the box around one.
import ./network { max_cells }

pub type Length = Int where 1 <= it <= max_cells

pub type Outline = box(width: Length, height: Length) | disc(diameter: Length)

pub fn Outline.width(self) -> Length {
  match self {
    :box(width, _) => width
    :disc(diameter) => diameter
  }
}

pub fn Outline.height(self) -> Length {
  match self {
    :box(_, height) => height
    :disc(diameter) => diameter
  }
}

// A disc covers the cells whose centers are inside it. Distances here are in half cells.
pub spec fn Outline.row_has(self, row: Int, column: Int) -> Bool {
  opaque
  match self {
    :box(width, _) => 0 <= column < width
    :disc(diameter) => {
      (across, down) = (2 * column + 1 - diameter, 2 * row + 1 - diameter)
      across * across + down * down <= diameter * diameter
    }
  }
}

// The first column that's covered in one of the shape's rows, and one past the last.
pub fn Outline.span(self, row: Int) -> (Int, Int) {
  claim every column: Int { (result.0 <= column < result.1) == @row_has(row, column) }

  match self {
    :box(width, _) => (0, width)
    :disc(diameter) => {
      rise = 2 * row + 1 - diameter
      reach = (diameter * diameter - rise * rise).isqrt()
      margin = (diameter - reach) / 2
      (margin, diameter - margin)
    }
  }
}

// The first row that covers any of the columns `start..end`, and one past the last. Some of those
// columns have to be in the box around the outline.
pub fn Outline.rows_reaching(self, start: Int, end: Int) -> (Int, Int) {
  proved require start < end
  claim 0 <= result.0 and result.1 <= @height()

  // None is left out.
  claim every row in 0..@height() {
    every column in start..end { not @row_has(row, column) or result.0 <= row < result.1 }
  }

  // Each covers the column that's nearest to the middle.
  claim if start < @width() and 0 < end {
    every row in result.0..result.1 { @row_has(row, (@width() / 2).clamp(start, end - 1)) }
  }

  match self {
    :box(_, height) => (0, height)
    :disc(diameter) => {
      tallest = (diameter / 2).clamp(start, end - 1)

      // A column this near the middle has every row. That saves most discs a square root.
      across = 2 * tallest + 1 - diameter
      if across * across < 2 * diameter { return (0, diameter) }

      // A disc's columns have the same spans as its rows.
      prove every row: Int {
        every column in start..end { not @row_has(row, column) or @row_has(tallest, row) }
      } by {
        proof nearer_is_taller(diameter, row, column, tallest)
      }

      @span(tallest)
    }
  }
}

proof fn nearer_is_taller(diameter: Length, row: Int, column: Int, nearer: Int) {
  require column <= nearer <= diameter / 2 or diameter / 2 <= nearer <= column

  spec disc = Outline.disc(diameter)
  claim if disc.row_has(row, column) { disc.row_has(nearer, row) }
}
