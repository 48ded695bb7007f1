// Helpers that several modules' tests share.
import random
import ./desktop { GivenWindow }
import ./geometry { Axis, Rect }
import ./layout { Tiling }
import ./prepared { Window }
import ./scene { Scene }
import ./tree { Tree }

// It has no overhang, whatever other frames it overlaps.
pub fn window(frame: Rect, min_width: Int = 1, min_height: Int = 1, priority: Int = 0) -> Window {
  Window { name: "window", frame, min_width, min_height, priority, overhang: 0 }
}

// Turns sample windows into input, for a test that has their overhangs worked out.
pub fn as_given(windows: [Window]) -> List<GivenWindow> {
  windows.map(each => {
    Window { name, frame, min_width, min_height, priority, .. } = each
    GivenWindow { name, frame, min_width, min_height, priority }
  })
}

// A window that needs all of the room that it had.
pub fn tight(tile: Rect, priority: Int = 0) -> Window {
  window(tile, tile.width, tile.height, priority)
}

// With the corner, these are nested splits of a screen of 4 by 3. Without it they only fit as a
// pinwheel, since the first has to stay left of the last.
//
//   0 0 0 corner
//   1 2 2 4
//   1 3 3 3
pub const pinwheel = [
  Rect(0, 0, 3, 1),
  Rect(0, 1, 1, 2),
  Rect(1, 1, 2, 1),
  Rect(1, 2, 3, 1),
  Rect(3, 1, 1, 1),
]

pub const corner = Rect(3, 0, 1, 1)

pub fn scene_of(area: Rect, windows: [Window], is_wrapped: Bool = false) -> Scene {
  Scene(area, windows, List.filled_by(windows.size, index => Size(index)), is_wrapped)
}

// Cuts an area into `count` rectangles by random nested splits. The largest is cut each time.
pub fn random_tiles(area: Rect, count: Int, edit rng: random.Rng) -> List<Rect> {
  var tiles: List<Rect> = [area]
  while tiles.size < count {
    tile = tiles.remove(tiles.find_max_by(each => each.width * each.height) else panic("empty"))
    is_across = rng.below(tile.width + tile.height) < tile.width
    axis = if tile.width > 1 and (is_across or tile.height == 1) { Axis.across } else { :down }
    length = max(tile.length(axis) * rng.between(25, 75) / 100, 1)
    (first, second) = tile.cut(axis, length)
    tiles.extend([first, second])
  }

  rng.shuffle(edit tiles)
  tiles
}

// Cuts an area at random, and adds a window for each part, which stood just there and has up to
// `spare` pixels more than it needs.
pub fn random_tiling(
  area: Rect,
  count: Int,
  spare: Int,
  edit windows: List<Window>,
  edit rng: random.Rng,
) -> Tiling {
  axis = if rng.chance(0.5) { Axis.across } else { :down }
  if count == 1 or area.length(axis) < 2 {
    min_width = max(area.width - rng.between(0, spare), 1)
    min_height = max(area.height - rng.between(0, spare), 1)
    windows.push(window(area, min_width, min_height))
    return :window(windows.size - 1)
  }

  length = rng.between(1, area.length(axis) - 1)
  first_count = rng.between(1, count - 1)
  (first_area, second_area) = area.cut(axis, length)
  first = random_tiling(first_area, first_count, spare, edit windows, edit rng)
  second = random_tiling(second_area, count - first_count, spare, edit windows, edit rng)
  :split(axis, length, first, second)
}

pub fn all_trees(panes: [Size]) -> List<Tree> {
  if panes is [pane] { return [:leaf(pane)] }
  var trees = List<Tree>()
  for choice in 1..(1 << panes.size) - 1 {
    var parts = [List<Size>(), List<Size>()]
    for index, pane in panes { parts[(choice >> index) % 2].push(pane) }
    for first in all_trees(parts[0]) {
      for second in all_trees(parts[1]) {
        for axis in Axis.all { trees.push(:split(axis, copy first, copy second)) }
      }
    }
  }

  trees
}
