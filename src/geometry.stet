// Rectangles of pixels on the desktop. x grows to the right, and y grows downward.
import json { Json }

// The C module keeps its coordinates in 32 bits.
pub const max_coordinate = 2_147_483_647

pub type Coordinate = Int where -max_coordinate <= it <= max_coordinate
pub type Length = Int where 0 <= it <= max_coordinate

// Edges are aligned to the multiples of this.
pub type Step = Int where 1 <= it <= 64

pub data Rect is Json { x: Coordinate, y: Coordinate, width: Length, height: Length }
  where x + width <= max_coordinate and y + height <= max_coordinate, "ends beyond 2147483647"

pub fn Rect.new(x: Coordinate, y: Coordinate, width: Length, height: Length) -> Rect {
  Rect { x, y, width, height }
}

pub fn Rect.right(self) -> Int { @x + @width }
pub fn Rect.bottom(self) -> Int { @y + @height }

pub fn Rect.overlaps(self, other: Rect) -> Bool {
  max(@x, other.x) < min(@right(), other.right())
    and max(@y, other.y) < min(@bottom(), other.bottom())
}

// Says whether they overlap, or meet at a side or a corner.
pub fn Rect.touches(self, other: Rect) -> Bool {
  max(@x, other.x) <= min(@right(), other.right())
    and max(@y, other.y) <= min(@bottom(), other.bottom())
}

pub fn Rect.is_left_of(self, other: Rect) -> Bool { @right() <= other.x }
pub fn Rect.is_above(self, other: Rect) -> Bool { @bottom() <= other.y }

// A split `across` puts its parts side by side, and one `down` puts the first above the second.
pub type Axis = across | down

pub fn Rect.length(self, axis: Axis) -> Length {
  if axis is :across { @width } else { @height }
}

pub fn Rect.cut(self, axis: Axis, first: Length) -> (Rect, Rect) {
  require first <= @length(axis)

  match axis {
    :across => (Rect(@x, @y, first, @height), Rect(@x + first, @y, @width - first, @height))
    :down => (Rect(@x, @y, @width, first), Rect(@x, @y + first, @width, @height - first))
  }
}

pub fn Rect.start(self, axis: Axis) -> Coordinate {
  if axis is :across { @x } else { @y }
}

pub fn Rect.end(self, axis: Axis) -> Int { @start(axis) + @length(axis) }
