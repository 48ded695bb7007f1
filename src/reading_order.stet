// Checks that a tree is in reading order: wherever a split parts two panes, and one was left of the
// other, that one is on the split's left or upper side.
import ./scene { Scene }
import ./tree { Tree }

// Returns the lowest of a tree's panes and the greatest of their left counts, or none if the tree
// isn't in reading order.
fn reading_span(scene: Scene, tree: Tree) -> (Size, Size)? {
  match tree {
    :leaf(pane) => (pane, scene.panes[pane].left_count)
    :split(_, first, second) => {
      (first_lowest, first_left_count) = try reading_span(scene, first)
      (second_lowest, second_left_count) = try reading_span(scene, second)
      if second_lowest < first_left_count { return none }
      (min(first_lowest, second_lowest), max(first_left_count, second_left_count))
    }
  }
}

// Only a wrapped scene has a reading order to break.
pub fn is_broken(scene: Scene, tree: Tree) -> Bool {
  scene.is_wrapped and reading_span(scene, tree) is none
}
