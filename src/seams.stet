// Finds the nested splits in rectangles that cover an area.
import ./desktop { Window }
import ./geometry { Axis, Rect }
import ./layout { Tile, Tiling }

// Returns how many of the tiles are before the most even seam. They're sorted along the axis.
fn find_seam(tiles: [Tile], windows: [Window], axis: Axis, is_wrapped: Bool) -> Size? {
  // The earliest that any window from here on counts as ending.
  var endings = tiles.map(tile => windows[tile.window].counted_end())
  for at in reverse 1..tiles.size { endings[at - 1] = min(endings[at - 1], endings[at]) }

  var counts = List<Size>(), end = Int.min_value(), latest_beginning = Int.min_value()
  for count in 1..tiles.size {
    end = max(end, tiles[count - 1].rect.end(axis))
    latest_beginning = max(latest_beginning, windows[tiles[count - 1].window].frame.x)
    is_in_reading_order = endings[count] > latest_beginning
    if end <= tiles[count].rect.start(axis) and (is_in_reading_order or not is_wrapped) {
      counts.push(count)
    }
  }

  counts.min_by(count => (2 * count - tiles.size).abs())
}

// Returns splits that give each tile its rectangle, or none if there are none. With `is_wrapped`,
// they have to be in reading order. Any seam will do to begin with, since splits that are in
// reading order still are on either side of it.
pub fn tiling(tiles: [Tile], windows: [Window], is_wrapped: Bool) -> Tiling? {
  if tiles is [only] { return :window(only.window) }
  for axis in Axis.all {
    sorted = tiles.sorted_by(tile => tile.rect.start(axis))
    count = find_seam(sorted, windows, axis, is_wrapped) else continue
    first = try tiling(sorted[..count], windows, is_wrapped)
    second = try tiling(sorted[count..], windows, is_wrapped)
    return :split(axis, sorted[count].rect.start(axis) - sorted[0].rect.start(axis), first, second)
  }

  none
}
