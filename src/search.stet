// Decides which of a screen's windows stay visible, and finds nested splits for them.
import ./anneal
import ./desktop { Window }
import ./effort { Effort }
import ./exhaustive
import ./geometry { Rect }
import ./layout { Layout, Reason }
import ./placement
import ./scene { Scene }
import ./sketch
import ./tree { Outcome, Tree }

// What one screen may spend on finding fits, which comes to a few seconds.
const fitting_steps = 200_000_000

// Tries the cheap ways first. `grown` is a tree that keeps the order, and may nearly fit.
fn find_fit(scene: Scene, grown: Tree?, edit effort: Effort) -> Outcome {
  if scene.is_plainly_overfull() { return :impossible }
  traced = sketch.traced(scene)
  if placement.place(scene, traced) is not none { return :found(traced) }
  packed = sketch.packed(scene)
  if placement.place(scene, packed) is not none { return :found(packed) }
  if grown is some(tree) and placement.place(scene, tree) is not none { return :found(tree) }

  outcome = effort.lend_half(loan => exhaustive.find_fit(scene, edit loan))
  if outcome is :gave_up { anneal.squeeze(scene, grown else packed, edit effort) } else { outcome }
}

// The windows to show, with a tree that fits them.
data Choice { scene: Scene, tree: Tree }

// Returns the windows that could be shown alone, from the highest priority down.
fn candidates(area: Rect, windows: [Window]) -> List<Size> {
  var indexes = List<Size>()
  for index, window in windows {
    if window.fits_in(area) { indexes.push(index) }
  }

  indexes.sort_with((a, b) => windows[a].priority > windows[b].priority)
  indexes
}

// Keeps every candidate if it can. Otherwise it keeps them one at a time, and once one has found
// no room, only tries the others of the same priority. It sets the reason of each that it tries.
fn choose(area: Rect, windows: [Window], edit reasons: [Reason]) -> Choice? {
  ranked = candidates(area, windows)
  if ranked.is_empty() { return none }
  var effort = Effort(fitting_steps)
  everything = Scene(area, windows, ranked)
  if find_fit(everything, none, edit effort) is :found(tree) {
    return Choice { scene: everything, tree }
  }

  var kept = List<Size>(), choice: Choice? = none, cutoff: Int? = none
  for index in ranked {
    if cutoff is some(priority) and windows[index].priority < priority { break }
    scene = Scene(area, windows, copy kept + [index])
    pane = scene.panes.find_where(each => each.window == index) else panic("it was just added")
    grown = if choice is some(last) {
      anneal.with_pane(scene, last.tree, pane, edit effort)
    } else {
      none
    }

    match find_fit(scene, grown, edit effort) {
      :found(tree) => {
        kept.push(index)
        choice = Choice { scene, tree }
        continue
      }
      :impossible => reasons[index] = :no_room
      :gave_up => reasons[index] = :not_found
    }

    cutoff = windows[index].priority
  }

  choice
}

pub fn arrange(area: Rect, windows: [Window]) -> Layout {
  claim result.area == area and result.windows == windows

  var reasons =
    windows.map(window => if window.fits_in(area) { Reason.outranked } else { :too_large })
  tiling = choose(area, windows, edit reasons).map(choice => {
    tree = anneal.least_disturbing(choice.scene, choice.tree)
    placement.tiling(choice.scene, tree) else panic("a tree that was found has to fit")
  })

  Layout(area, windows, reasons, tiling)
}
