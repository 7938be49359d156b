// Painted cloud, as squares of a grid over the chart. It stays put while the stars move behind it.
import json { Json }
import ./angles { Direction }
import ./spot { Spot }

pub const cell_width = 2
const cells_to_horizon = 90 / cell_width

// Each cell is a column and a row.
pub data Clouds { cells: Set<(Int, Int)> = Set() }
pub Clouds is Json

pub data Brush { radius: F64 }

type Index = Int where -cells_to_horizon <= it <= cells_to_horizon
type Cell = (Index, Index)

spec fn is_within(coordinate: F64, start: Int, length: Int) -> Bool {
  F64(start) <= coordinate.floor() < F64(start + length)
}

spec fn is_in_cell(spot: Spot, cell: Cell) -> Bool {
  is_within(spot.x, cell.0 * cell_width, cell_width)
    and is_within(spot.y, cell.1 * cell_width, cell_width)
}

fn cell_index(coordinate: F64) -> Int {
  claim every index: Index {
    if is_within(coordinate, index * cell_width, cell_width) { result == index }
  }

  claim if -90.0 <= coordinate <= 90.0 {
    result.abs() <= cells_to_horizon and is_within(coordinate, result * cell_width, cell_width)
  }

  whole = coordinate.floor().to_int_clamped()
  prove if -90.0 <= coordinate <= 90.0 { -90 <= whole <= 90 }
  prove if -90.0 <= coordinate <= 90.0 { F64(whole) == coordinate.floor() }
  whole.floor_div(cell_width)
}

fn cell_middle(index: Int) -> F64 { (F64(index) + 0.5) * F64(cell_width) }

// A direction is hidden just when the square of the chart that it falls in is cloudy.
pub fn Clouds.hide(self, direction: Direction) -> Bool {
  spec shown = Spot.showing(direction)
  claim every cell: Cell {
    if is_in_cell(shown, cell) { result == @cells.has(cell) }
  }

  if @cells.is_empty() { return false }
  spot = Spot.showing(direction)
  @cells.has((cell_index(spot.x), cell_index(spot.y)))
}

fn Brush.touches(self, from: Spot, to: Spot, cell: Cell) -> Bool {
  Spot { x: cell_middle(cell.0), y: cell_middle(cell.1) }.distance_to_line(from, to) <= @radius
}

// Both loops over the grid go row by row.
spec fn is_before(cell: Cell, column: Int, row: Int) -> Bool {
  cell.1 < row or (cell.1 == row and cell.0 < column)
}

// Drags the brush along a line, so that a fast pointer leaves no gaps.
pub fn Clouds.stroke(edit self, brush: Brush, from: Spot, to: Spot) {
  // It paints each cell that it touches, and no other.
  claim every cell: Cell {
    @cells.has(cell) == (brush.touches(from, to, cell) or (old @cells).has(cell))
  }

  for row in -cells_to_horizon..=cells_to_horizon {
    invariant every cell: Cell {
      is_done = cell.1 < row and brush.touches(from, to, cell)
      @cells.has(cell) == (is_done or (old @cells).has(cell))
    }

    for column in -cells_to_horizon..=cells_to_horizon {
      invariant every cell: Cell {
        is_done = is_before(cell, column, row) and brush.touches(from, to, cell)
        @cells.has(cell) == (is_done or (old @cells).has(cell))
      }

      if brush.touches(from, to, (column, row)) { @cells.add((column, row)) }
    }
  }
}

pub fn Clouds.add(edit self, patch: Clouds) {
  claim every cell: (Int, Int) {
    @cells.has(cell) == ((old @cells).has(cell) or patch.cells.has(cell))
  }

  for cell in patch.cells { @cells.add(cell) }
}

pub fn Clouds.remove(edit self, patch: Clouds) {
  claim every cell: (Int, Int) {
    @cells.has(cell) == ((old @cells).has(cell) and not patch.cells.has(cell))
  }

  for cell in patch.cells { @cells.swap_remove(cell) }
}

// An unbroken stretch of cloudy cells in one row, in the chart's units.
pub data Strip { left: Int, top: Int, width: Int }

spec fn Strip.covers(self, cell: Cell) -> Bool {
  @top == cell.1 * cell_width and @left <= cell.0 * cell_width < @left + @width
}

spec fn Strip.is_on_grid(self) -> Bool {
  @left % cell_width == 0
    and @top % cell_width == 0
    and @width % cell_width == 0
    and -90 <= @left < @left + @width <= 92
    and -90 <= @top <= 90
}

// The strips are made of whole cells, and cover just the cloudy ones up to this place in the grid.
spec fn Clouds.are_drawn_before(self, strips: [Strip], column: Int, row: Int) -> Bool {
  (every strip in strips { strip.is_on_grid() }) and every cell: Cell {
    (any strip in strips { strip.covers(cell) })
      == (@cells.has(cell) and is_before(cell, column, row))
  }
}

pub fn Clouds.strips(self) -> List<Strip> {
  claim @are_drawn_before(result, -cells_to_horizon, cells_to_horizon + 1)

  var strips = List<Strip>()
  for row in -cells_to_horizon..=cells_to_horizon {
    invariant @are_drawn_before(strips, -cells_to_horizon, row)

    for column in -cells_to_horizon..=cells_to_horizon {
      invariant @are_drawn_before(strips, column, row)

      if not @cells.has((column, row)) { continue }
      (left, top) = (column * cell_width, row * cell_width)
      if strips.last() is some(last) and last.top == top and last.left + last.width == left {
        strips[strips.size - 1].width += cell_width
      } else {
        strips.push(Strip { left, top, width: cell_width })
      }
    }
  }

  strips
}

// The cloud that a tour avoids is just the cloud that the chart is given to draw.
pub proof fn what_is_drawn_is_hidden(clouds: Clouds, direction: Direction) {
  spec spot = Spot.showing(direction)

  require spot.is_on_chart()

  claim clouds.hide(direction) == any strip in clouds.strips() {
    is_within(spot.x, strip.left, strip.width) and is_within(spot.y, strip.top, cell_width)
  }

  cell: Cell = (cell_index(spot.x), cell_index(spot.y))
  prove is_in_cell(spot, cell)
  prove every strip in clouds.strips() {
    strip.covers(cell)
      == (is_within(spot.x, strip.left, strip.width) and is_within(spot.y, strip.top, cell_width))
  }
}
