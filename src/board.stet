// The squares of a garden, and the ways from one to the next.

pub const width = 11
pub const height = 7
pub const square_count = width * height

// Squares are numbered in reading order, from the north-west corner.
pub type Square = Int where 0 <= it < square_count

pub table Direction | east_step: Int | south_step: Int {
  north             | 0              | -1
  east              | 1              | 0
  south             | 0              | 1
  west              | -1             | 0
}

// Two squares touch if they share a side. Sharing a corner isn't enough.
pub spec fn touches(a: Int, b: Int) -> Bool {
  (a % width - b % width).abs() + (a / width - b / width).abs() == 1
}

// The square that's this many steps away in a straight line, or none if that's beyond the wall.
pub spec fn along(from: Int, direction: Direction, steps: Int) -> Square? {
  (column, row) = (from % width, from / width)
  (to_column, to_row) = match direction {
    :north => (column, row - steps)
    :east => (column + steps, row)
    :south => (column, row + steps)
    :west => (column - steps, row)
  }

  if 0 <= to_column < width and 0 <= to_row < height { to_row * width + to_column } else { none }
}

pub proof fn one_step_farther(from: Square, direction: Direction, steps: Int, at: Square) {
  require along(from, direction, steps) == at
  claim along(at, direction, 1) == along(from, direction, steps + 1)
}

// Returns none at the garden's wall.
pub fn neighbor(square: Square, direction: Direction) -> Square? {
  claim result == along(square, direction, 1)
  claim if result is some(next) { touches(square, next) }
  claim if result is some(next) {
    next - square == direction.east_step + direction.south_step * width
  }

  column = square % width + direction.east_step
  row = square / width + direction.south_step
  if 0 <= column < width and 0 <= row < height { row * width + column } else { none }
}

// Returns none unless the squares touch.
pub fn direction_to(from: Square, to: Square) -> Direction? {
  Direction.all.first_where(direction => neighbor(from, direction) == to)
}

pub fn is_beside_wall(square: Square) -> Bool {
  claim result == (square % 11 is 0 | 10 or square / 11 is 0 | 6)

  Direction.all.any(direction => neighbor(square, direction) is none)
}

// The name that the packet's margins give a square, such as "c4".
pub fn name(square: Square) -> Text { "{Char(u8('a' + square % width))}{square / width + 1}" }

pub fn square_named(text: Str) -> Square? {
  for square in 0..square_count {
    if name(square) == text { return square }
  }

  none
}

expect neighbor(0, :east) == 1 and neighbor(0, :south) == 11
expect neighbor(0, :north) is none and neighbor(11, :west) is none
expect neighbor(10, :east) is none and neighbor(76, :south) is none
expect direction_to(12, 1) == :north and direction_to(10, 11) is none
expect name(0) == "a1" and name(76) == "k7"
expect square_named("a1") == 0 and square_named("f2") == 16 and square_named("k7") == 76
expect square_named(each("", "f", "1", "l1", "a0", "a8", "a11", "f01", "f 1", "1f")) is none
expect is_beside_wall(each(0, 5, 33, 43, 71, 76)) and not is_beside_wall(each(12, 20, 56, 64))
