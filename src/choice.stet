// What a search has so far: the windows to show, with a tree that fits them.
import ./anneal
import ./effort { Effort }
import ./layout { Tiling }
import ./placement
import ./scene { Scene }
import ./tilings
import ./tree { Tree }

pub data Choice { scene: Scene, tree: Tree }

// Places the tree as it is.
pub fn Choice.tiling(self) -> Tiling {
  rects = placement.place(@scene, @tree) else panic("a tree that was found has to fit")
  tilings.from_tree(@scene, @tree, rects)
}

// Places the least disturbing tree that annealing can get to from this one.
pub fn Choice.annealed_tiling(self) -> Tiling {
  Choice { scene: @scene, tree: anneal.least_disturbing(@scene, @tree) }.tiling()
}

// Adds a window to the tree, wherever it overflows least. `larger` is the scene with that window.
pub fn Choice.grown_by(self, index: Size, larger: Scene, edit effort: Effort) -> Tree? {
  pane = larger.panes.find_where(each => each.window == index) else panic("it was just added")
  anneal.with_pane(larger, @tree, pane, edit effort)
}
