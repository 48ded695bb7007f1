import ./effort { Effort }
import ./exhaustive
import ./geometry { Rect }
import ./samples { all_trees, scene_of, window }

const screen = Rect(0, 0, 1920, 1080)

fn random_scene(count: Int, edit rng: random.Rng) -> Scene {
  scene_of(screen, List.filled_by(count, _ => {
    frame = Rect(rng.below(3000), rng.below(600), rng.between(400, 1920), rng.between(300, 1080))
    window(frame, rng.between(100, 1300), rng.between(100, 800))
  }))
}

test "it finds the least disturbing of all the trees of four panes" {
  var rng = random.new(u64(each(0..20))), effort = Effort(1_000_000)
  scene = random_scene(4, edit rng)
  costs = all_trees([0, 1, 2, 3]).filter_map(tree => disturbance_of(scene, tree))
  :found(start) = exhaustive.find_fit(scene, edit effort) else {
    expect costs.is_empty()
    return
  }

  expect disturbance_of(scene, least_disturbing(scene, start)) == costs.min_by(cost => cost)
}

test "a heap of four full-screen windows becomes quarters, and not strips" {
  scene = scene_of(screen, List.filled(4, window(screen)))
  strips =
    Tree.split(:across, :split(:across, :leaf(0), :leaf(1)), :split(:across, :leaf(2), :leaf(3)))
  rects = placement.place(scene, least_disturbing(scene, strips)) else panic("it has to fit")
  expect rects.all(rect => rect.width == 960 and rect.height == 540)
}

test "a new pane goes where there's room for it" {
  scene = scene_of(screen, [
    window(Rect(0, 0, 10, 10), 960, 1080),
    window(Rect(10, 0, 10, 10), 960, 540),
    window(Rect(10, 0, 20, 10), 960, 540),
  ])
  var effort = Effort(1000)
  expect with_pane(scene, :split(:across, :leaf(0), :leaf(1)), 1, edit effort)
    == :split(:across, :leaf(0), :split(:down, :leaf(2), :leaf(1)))
}

test "a new pane in a wrapped scene can go above the others" {
  windows = [window(Rect(0, 0, 10, 10), 1920), window(Rect(10, 0, 10, 10), 1920)]
  var effort = Effort(1000)
  expect with_pane(scene_of(screen, windows, is_wrapped: true), :leaf(0), 0, edit effort)
    == :split(:down, :leaf(0), :leaf(1))
}
