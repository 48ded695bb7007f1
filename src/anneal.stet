// Improves a tree by simulated annealing: it makes small random changes, and keeps those that help,
// along with a shrinking share of those that don't.
import random
import ./disturbance
import ./effort { Effort }
import ./geometry { Axis }
import ./placement
import ./scene { Scene }
import ./tree { Outcome, Tree }

data Scored { tree: Tree, cost: F64 }

// The temperature is the rise in cost that's typically accepted. It falls to a tenth in each run.
const cooling = 0.1

// Returns the cheapest tree that it meets, and stops early at a cost of 0. `cost_of` returns none
// for a tree that isn't allowed.
fn cool(
  start: Scored,
  temperature: F64,
  changes: Int,
  edit rng: random.Rng,
  cost_of: fn(Tree) -> F64?,
) -> Scored {
  var best = copy start, current = copy start
  for change in 0..changes {
    if best.cost == 0.0 { break }
    var tree = copy current.tree

    // Several changes at once can step over trees that aren't allowed.
    for _ in 0..rng.between(1, 3) { tree.vary(edit rng) }
    if tree == current.tree { continue }
    cost = cost_of(tree) else continue
    heat = temperature * cooling.pow(F64(change) / F64(changes))
    if not rng.chance(((current.cost - cost) / heat).exp()) { continue }
    current = Scored { tree, cost }
    if cost < best.cost { best = copy current }
  }

  best
}

// Roughly what it takes to try one change, in the steps that an Effort counts.
fn steps_per_change(scene: Scene) -> Int { scene.panes.size * (scene.panes.size + 200) / 40 }

// Small scenes get as many changes as they can use. A change takes longer in a large scene, which
// gets fewer so that the time stays about the same.
fn changes_per_run(scene: Scene) -> Int {
  min(500 * scene.panes.size * scene.panes.size, 3_000_000 / steps_per_change(scene))
}

pub fn disturbance_of(scene: Scene, tree: Tree) -> F64? {
  rects = try placement.place(scene, tree)
  var sum = 0.0
  for index, pane in scene.panes {
    sum += disturbance.of_window(pane.scaled_frame, rects[index], scene.area)
  }

  sum
}

// `fitting` has to fit the scene. So does the result, which disturbs it no more.
pub fn least_disturbing(scene: Scene, fitting: Tree) -> Tree {
  cost = disturbance_of(scene, fitting) else panic("the first tree has to fit")
  var best = Scored { tree: fitting, cost }, rng = random.new(0)

  // Hot runs can leave a poor start behind, and cool ones polish a good one.
  for heat in [2.0, 1.0, 0.5, 0.1] {
    temperature = heat * best.cost / F64(scene.panes.size)
    best =
      cool(best, temperature, changes_per_run(scene), edit rng, tree => disturbance_of(scene, tree))
  }

  best.tree
}

// How much larger than the screen a tree needs to be, as a part of the screen.
fn overflow_of(scene: Scene, tree: Tree) -> F64? {
  var sum = 0.0
  for axis in Axis.all {
    needed = try placement.least_length(scene, tree, axis)
    sum += F64(max(needed - scene.area.length(axis), 0)) / F64(scene.area.length(axis))
  }

  sum
}

// Adds a pane to a tree of all the others, wherever it overflows least. Returns none if it breaks
// the order everywhere, or if there isn't the effort left to look.
pub fn with_pane(scene: Scene, others: Tree, pane: Size, edit effort: Effort) -> Tree? {
  var sides: List<(Axis, Bool)> = [(:down, false), (:across, false), (:across, true)]

  // Only reading order can tell above from below.
  if scene.is_wrapped { sides.push((:down, true)) }
  if not effort.spend(sides.size * others.node_count() * steps_per_change(scene)) { return none }
  var base = copy others, best: Scored? = none
  base.make_way_for(pane)
  for node in 0..base.node_count() {
    for (axis, is_first) in sides {
      var tree = copy base
      tree.add_part(node, :leaf(pane), axis, is_first)
      cost = overflow_of(scene, tree) else continue
      if cost == 0.0 { return tree }
      if best is not some(other) or cost < other.cost { best = Scored { tree, cost } }
    }
  }

  best?.tree
}

// Tries to shrink a tree until it fits. `ordered` has to keep the panes' order.
pub fn squeeze(scene: Scene, ordered: Tree, edit effort: Effort) -> Outcome {
  claim result is not :impossible

  cost = overflow_of(scene, ordered) else panic("the first tree has to keep the order")
  var best = Scored { tree: ordered, cost }, rng = random.new(0)
  changes = changes_per_run(scene)
  for temperature in [0.01, 0.03] {
    if not effort.spend(changes * steps_per_change(scene)) { break }
    best = cool(best, temperature, changes, edit rng, tree => overflow_of(scene, tree))
    if best.cost == 0.0 { return :found(best.tree) }
  }

  :gave_up
}
