// Helpers that several modules' tests share.
import random
import ./desktop { Window }
import ./geometry { Axis, Rect }
import ./scene { Scene }

pub fn window(frame: Rect, min_width: Int = 1, min_height: Int = 1, priority: Int = 0) -> Window {
  Window { name: "window", frame, min_width, min_height, priority }
}

pub fn scene_of(area: Rect, windows: [Window]) -> Scene {
  Scene(area, windows, List.filled_by(windows.size, index => Size(index)))
}

// Cuts an area into `count` rectangles by random nested splits. The largest is cut each time.
pub fn random_tiles(area: Rect, count: Int, edit rng: random.Rng) -> List<Rect> {
  var tiles: List<Rect> = [area]
  while tiles.size < count {
    tile = tiles.remove(tiles.find_max_by(each => each.width * each.height) else panic("empty"))
    axis = if rng.below(tile.width + tile.height) < tile.width { Axis.across } else { :down }
    (first, second) = tile.cut(axis, tile.length(axis) * rng.between(25, 75) / 100)
    tiles.extend([first, second])
  }

  rng.shuffle(edit tiles)
  tiles
}
