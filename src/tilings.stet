// Converts between the forms that nested splits take:
//
// - A Tree has a scene's panes, and doesn't say where its splits go. The searches work on these.
// - A Tiling has a screen's windows, and says where each split goes. A Layout is made from one.
// - Tiles are only the rectangles, as a Layout gives them back.
//
// The way from a Tiling to its rectangles is in layout.stet, where it's proved to cover the screen.
import ./geometry { Axis, Rect }
import ./layout { Tile, Tiling }
import ./prepared { Window }
import ./scene { Scene }
import ./tree { Tree }

// `panes` has the index of each window's pane.
fn tree_from(tiling: Tiling, panes: Map<Size, Size>) -> Tree {
  match tiling {
    :window(index) => :leaf(panes.get(index) else panic("a tiling's windows are shown"))
    :split(axis, _, first, second) =>
      :split(axis, tree_from(first, panes), tree_from(second, panes))
  }
}

// `tiling` has to show just the scene's windows.
pub fn to_tree(scene: Scene, tiling: Tiling) -> Tree {
  var panes = Map<Size, Size>()
  for index, pane in scene.panes { panes[pane.window] = index }
  tree_from(tiling, panes)
}

// Returns each pane's rectangle. `tiles` has to have just the scene's windows.
pub fn pane_rects(scene: Scene, tiles: [Tile]) -> List<Rect> {
  rects = Map.of(tiles, tile => (tile.window, tile.rect))
  scene.panes.map(pane => rects.get(pane.window) else panic("each pane has a tile"))
}

// Also returns the width and the height that the tiling takes.
fn tiling_from(scene: Scene, tree: Tree, rects: [Rect]) -> (Tiling, Int, Int) {
  match tree {
    :leaf(pane) => (:window(scene.panes[pane].window), rects[pane].width, rects[pane].height)
    :split(axis, first_tree, second_tree) => {
      (first, width, height) = tiling_from(scene, first_tree, rects)
      (second, more_width, more_height) = tiling_from(scene, second_tree, rects)
      match axis {
        :across => (:split(axis, width, first, second), width + more_width, height)
        :down => (:split(axis, height, first, second), width, height + more_height)
      }
    }
  }
}

// `rects` has each pane's rectangle, in splits of this tree.
pub fn from_tree(scene: Scene, tree: Tree, rects: [Rect]) -> Tiling {
  tiling_from(scene, tree, rects).0
}

// Returns how many of the tiles are before the most even seam. They're sorted along the axis.
fn find_seam(tiles: [Tile], windows: [Window], axis: Axis, is_wrapped: Bool) -> Size? {
  // The earliest that any window from here on counts as ending.
  var endings = tiles.map(tile => windows[tile.window].counted_end())
  for at in reverse 1..tiles.size { endings[at - 1] = min(endings[at - 1], endings[at]) }

  var counts = List<Size>(), end = Int.min_value(), latest_beginning = Int.min_value()
  for count in 1..tiles.size {
    end = max(end, tiles[count - 1].rect.end(axis))
    latest_beginning = max(latest_beginning, windows[tiles[count - 1].window].frame.x)
    is_in_reading_order = endings[count] > latest_beginning
    if end <= tiles[count].rect.start(axis) and (is_in_reading_order or not is_wrapped) {
      counts.push(count)
    }
  }

  counts.min_by(count => (2 * count - tiles.size).abs())
}

// Returns splits that give each tile its rectangle, or none if there are none. With `is_wrapped`,
// they have to be in reading order. Any seam will do to begin with, since splits that are in
// reading order still are on either side of it.
pub fn from_tiles(tiles: [Tile], windows: [Window], is_wrapped: Bool) -> Tiling? {
  if tiles is [only] { return :window(only.window) }
  for axis in Axis.all {
    sorted = tiles.sorted_by(tile => tile.rect.start(axis))
    count = find_seam(sorted, windows, axis, is_wrapped) else continue
    first = try from_tiles(sorted[..count], windows, is_wrapped)
    second = try from_tiles(sorted[count..], windows, is_wrapped)
    return :split(axis, sorted[count].rect.start(axis) - sorted[0].rect.start(axis), first, second)
  }

  none
}
