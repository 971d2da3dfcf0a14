// Describes a lot: its loops, and which of them are adjacent.

pub module

// The frequency that a loop is built to run at, with nothing above it.
pub type Hertz = Int where 1_000 <= it <= 1_000_000

// Spaces are numbered from 0, and each has one loop. Adjacent loops disturb each other, and share
// their weather. A pair may be listed in either order, and more than once.
pub data Layout { frequencies: List<Hertz>, adjacent: List<(Size, Size)> }

// A lot of parallel rows, numbered row by row. Each loop is adjacent to the eight around it.
pub fn Layout.grid(rows: Size, columns: Size, frequency: Hertz = 50_000) -> Layout {
  var adjacent = List<(Size, Size)>()
  for row in 0..rows {
    for column in 0..columns {
      space = row * columns + column
      if column + 1 < columns { adjacent.push((space, space + 1)) }
      if row + 1 == rows { continue }
      for below in max(column - 1, 0)..min(column + 2, columns) {
        adjacent.push((space, (row + 1) * columns + below))
      }
    }
  }

  Layout { frequencies: List.filled(rows * columns, frequency), adjacent }
}

pub fn Layout.size(self) -> Size { @frequencies.size }

// Returns the first pair that doesn't name two different spaces of the lot.
pub fn Layout.bad_pair(self) -> (Size, Size)? {
  @adjacent.first_where(((a, b)) => a == b or a >= @size() or b >= @size())
}
