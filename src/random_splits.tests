// Three ways to cut an area by random nested splits. Choose by what the test needs:
//
// - `shuffled_tiles` gives just the rectangles, for a search to find the splits again. Use it
//   unless you need one of the others.
// - `tiles_in_reading_order` keeps the order of the splits, for windows that are known to wrap.
// - `tiling_with_windows` keeps the splits themselves, to make a Layout without any search.
import random
import ./geometry { Axis, Rect }
import ./layout { Tiling }
import ./prepared { Window }
import ./samples { window }

// Returns `count` tiles. The largest is cut each time, so they're of similar sizes, and the area
// only needs a pixel for each.
pub fn shuffled_tiles(area: Rect, count: Int, edit rng: random.Rng) -> List<Rect> {
  var tiles: List<Rect> = [area]
  while tiles.size < count {
    tile = tiles.remove(tiles.find_max_by(each => each.width * each.height) else panic("empty"))
    is_across = rng.below(tile.width + tile.height) < tile.width
    axis = if tile.width > 1 and (is_across or tile.height == 1) { Axis.across } else { :down }
    length = max(tile.length(axis) * rng.between(25, 75) / 100, 1)
    (first, second) = tile.cut(axis, length)
    tiles.extend([first, second])
  }

  rng.shuffle(edit tiles)
  tiles
}

// Returns `count` tiles of similar sizes. The area has to be large, or some may be empty.
pub fn tiles_in_reading_order(area: Rect, count: Int, edit rng: random.Rng) -> List<Rect> {
  if count == 1 { return [area] }
  axis = if rng.below(area.width + area.height) < area.width { Axis.across } else { :down }
  first_count = rng.between(1, count - 1)
  (first, second) =
    area.cut(axis, area.length(axis) * (10 * first_count + rng.between(-3, 3)) / (10 * count))
  tiles_in_reading_order(first, first_count, edit rng)
    + tiles_in_reading_order(second, count - first_count, edit rng)
}

// Adds up to `count` windows, each of which stood just where the tiling puts it, and has up to
// `spare` pixels more than it needs. A split can fall anywhere, so some are slivers.
pub fn tiling_with_windows(
  area: Rect,
  count: Int,
  spare: Int,
  edit windows: List<Window>,
  edit rng: random.Rng,
) -> Tiling {
  axis = if rng.chance(0.5) { Axis.across } else { :down }
  if count == 1 or area.length(axis) < 2 {
    min_width = max(area.width - rng.between(0, spare), 1)
    min_height = max(area.height - rng.between(0, spare), 1)
    windows.push(window(area, min_width, min_height))
    return :window(windows.size - 1)
  }

  length = rng.between(1, area.length(axis) - 1)
  first_count = rng.between(1, count - 1)
  (first_area, second_area) = area.cut(axis, length)
  first = tiling_with_windows(first_area, first_count, spare, edit windows, edit rng)
  second = tiling_with_windows(second_area, count - first_count, spare, edit windows, edit rng)
  :split(axis, length, first, second)
}
