// Painted cloud, as squares of a grid over the chart. It stays put while the stars move behind it.
import json { Json }
import ./angles { Direction }
import ./spot { Spot }

pub const cell_width = 2
const cells_to_horizon = 90 / cell_width

// Each cell is a column and a row.
pub data Clouds { cells: Set<(Int, Int)> = Set() }
pub Clouds is Json

pub data Brush { radius: F64, erases: Bool = false }

fn cell_index(coordinate: F64) -> Int { (coordinate / F64(cell_width)).floor().to_int_clamped() }

fn cell_middle(index: Int) -> F64 { (F64(index) + 0.5) * F64(cell_width) }

pub fn Clouds.hide(self, direction: Direction) -> Bool {
  if @cells.is_empty() { return false }
  spot = Spot.showing(direction)
  @cells.has((cell_index(spot.x), cell_index(spot.y)))
}

// Drags the brush along a line, so that a fast pointer leaves no gaps.
pub fn Clouds.stroke(edit self, brush: Brush, from: Spot, to: Spot) {
  for row in -cells_to_horizon..=cells_to_horizon {
    for column in -cells_to_horizon..=cells_to_horizon {
      middle = Spot { x: cell_middle(column), y: cell_middle(row) }
      if middle.distance_to_line(from, to) > brush.radius { continue }
      if brush.erases { @cells.swap_remove((column, row)) } else { @cells.add((column, row)) }
    }
  }
}

// An unbroken stretch of cloudy cells in one row, in the chart's units.
pub data Strip { left: Int, top: Int, width: Int }

pub fn Clouds.strips(self) -> List<Strip> {
  var strips = List<Strip>()
  for row in -cells_to_horizon..=cells_to_horizon {
    for column in -cells_to_horizon..=cells_to_horizon {
      if not @cells.has((column, row)) { continue }
      (left, top) = (column * cell_width, row * cell_width)
      if strips.last() is some(last) and last.top == top and last.left + last.width == left {
        strips[strips.size - 1].width += cell_width
      } else {
        strips.push(Strip { left, top, width: cell_width })
      }
    }
  }

  strips
}
