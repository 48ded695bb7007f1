import random
import ./model
import ./random_splits { shuffled_tiles }
import ./samples { scene_of, window }
import ./sketch

const screen = Rect(0, 0, 100, 100)

fn row(first: Size, second: Size) -> Tree { :split(:across, :leaf(first), :leaf(second)) }

fn pair(left_minimum: Int, right_minimum: Int) -> Scene {
  scene_of(screen, [
    window(Rect(0, 0, 300, 9), left_minimum),
    window(Rect(900, 0, 100, 9), right_minimum),
  ])
}

test "panes keep their proportions, and the space between them closes" {
  expect place(pair(1, 1), row(0, 1)) == [Rect(0, 0, 75, 100), Rect(75, 0, 25, 100)]
}

test "a split moves to make room for a minimum, down to the last pixel" {
  expect place(pair(60, 40), row(0, 1)) == [Rect(0, 0, 60, 100), Rect(60, 0, 40, 100)]
  expect place(pair(61, 40), row(0, 1)) is none
}

test "a tree that swaps or stacks an ordered pair has no placement" {
  expect place(pair(1, 1), row(1, 0)) is none
  expect place(pair(1, 1), :split(:down, :leaf(0), :leaf(1))) is none
}

// Two rows, like bricks. The lower left pane was left of the upper right one.
fn bricks(lower_left_minimum: Int, upper_right_minimum: Int) -> Scene {
  scene_of(screen, [
    window(Rect(0, 50, 30, 50), lower_left_minimum),
    window(Rect(0, 0, 70, 50)),
    window(Rect(70, 0, 30, 50), upper_right_minimum),
    window(Rect(30, 50, 70, 50)),
  ])
}

test "a split in one row pushes a split in another, to keep the order" {
  rows = Tree.split(:down, row(1, 2), row(0, 3))
  expect place(bricks(80, 1), rows)
    == [Rect(0, 50, 80, 50), Rect(0, 0, 80, 50), Rect(80, 0, 20, 50), Rect(80, 50, 20, 50)]
  expect place(bricks(1, 80), rows)
    == [Rect(0, 50, 20, 50), Rect(0, 0, 20, 50), Rect(20, 0, 80, 50), Rect(20, 50, 80, 50)]
  expect place(bricks(50, 51), rows) is none
}

test "a wrapped pair can be side by side or stacked, but not swapped" {
  windows = [window(Rect(0, 0, 300, 9)), window(Rect(900, 0, 100, 9))]
  scene = scene_of(screen, windows, is_wrapped: true)
  expect place(scene, row(0, 1)) == [Rect(0, 0, 75, 100), Rect(75, 0, 25, 100)]
  expect place(scene, :split(:down, :leaf(0), :leaf(1)))
    == [Rect(0, 0, 100, 50), Rect(0, 50, 100, 50)]

  swapped = Tree.split(each(Axis.all), :leaf(1), :leaf(0))
  expect place(scene, swapped) is none
  expect least_length(scene, swapped, :across) is none
}

test "reading order goes by the splits, even where a pane would be wholly left of the other" {
  frames = [Rect(0, 50, 30, 50), Rect(0, 0, 70, 50), Rect(70, 0, 30, 50), Rect(30, 50, 70, 50)]
  windows = frames.map(frame => window(frame))
  rows = Tree.split(:down, row(1, 2), row(0, 3))
  expect place(scene_of(screen, windows), rows) is not none
  expect place(scene_of(screen, windows, is_wrapped: true), rows) is none
}

test "the order holds a pane in one row, and the others of its row share the rest" {
  // Pane 0 was left of pane 2, so pane 1 has to be as wide as it is.
  scene = scene_of(screen, [
    window(Rect(0, 50, 20, 50), 70),
    window(Rect(0, 0, 40, 50)),
    window(Rect(40, 0, 40, 50)),
    window(Rect(80, 0, 20, 50)),
    window(Rect(20, 50, 80, 50)),
  ])
  rows = Tree.split(:down, :split(:across, :leaf(1), row(2, 3)), row(0, 4))
  expect place(scene, rows).map(rects => rects.map(rect => Int(rect.width))) == [70, 70, 20, 10, 30]
}

test "panes share by their own widths, however far apart their frames were" {
  // Scaled to the screen, the last two are 1 and 0 pixels wide.
  scene = scene_of(screen, [
    window(Rect(0, 0, 30, 9), 40),
    window(Rect(9000, 0, 50, 9)),
    window(Rect(9975, 0, 25, 9)),
  ])
  rects = place(scene, :split(:across, row(0, 1), :leaf(2)))
  expect rects.map(all => all.map(rect => Int(rect.width))) == [40, 40, 20]
}

type PaneCount = Int where 2 <= it <= 16

test "in any tree, no pane is short of room that panes with a larger share could spare" (
  count: PaneCount,
  seed: u64,
  is_wrapped: Bool,
) {
  var rng = random.new(seed)
  area = Rect(-700, 30, 1920, 1050)

  // The frames overlap or stand apart, and about half need much of the room that's there for them.
  windows = shuffled_tiles(area, count, edit rng).map(tile => {
    frame =
      Rect(3 * tile.x, tile.y, tile.width * rng.between(1, 4), tile.height * rng.between(1, 2))
    min_width = max(tile.width * rng.between(-100, 100) / 100, 1)
    window(frame, min_width, max(tile.height * rng.between(-100, 100) / 100, 1))
  })

  scene = scene_of(area, windows, is_wrapped)
  members = scene.members().map(index => windows[index])
  var tree = sketch.traced(scene)
  for _ in 0..100 {
    var varied = copy tree
    varied.vary(edit rng)
    expect fits(scene, varied) == (place(scene, varied) is not none)
    rects = place(scene, varied) else continue
    for axis in Axis.all {
      expect model.shortchanged(area, members, rects, axis, is_wrapped) is none
    }

    tree = varied
  }
}
