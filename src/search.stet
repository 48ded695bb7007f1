// Decides which of a screen's windows stay visible, and finds nested splits for them.
import ./anneal
import ./choice { Choice }
import ./cutting
import ./effort { Effort }
import ./exhaustive
import ./geometry { Rect }
import ./layout { Layout, Tiling }
import ./placement
import ./prepared { Window }
import ./scene { Scene }
import ./sketch { guess_fit, steps_per_pane }
import ./tree { Outcome, Tree }
import ./turns { Turns, ranks_ahead }

// What one screen may spend on finding fits, which comes to a few seconds.
const fitting_steps = 200_000_000

// Tries the cheap ways first. `grown` is a tree that keeps the order, and may nearly fit.
fn find_fit(scene: Scene, grown: Tree?, edit effort: Effort) -> Outcome {
  claim if result is :impossible {
    scene.is_plainly_overfull() or exhaustive.find_fit returned :impossible
  }

  if scene.is_plainly_overfull() { return :impossible }
  if guess_fit(scene) is some(tree) { return :found(tree) }
  if grown is some(tree) and placement.fits(scene, tree) { return :found(tree) }

  outcome = effort.lend_half(loan => exhaustive.find_fit(scene, edit loan))
  if outcome is not :gave_up { return outcome }
  anneal.squeeze(scene, grown else sketch.packed(scene), edit effort)
}

type Attempt = fits(Choice) | no_room | gave_up

// If this is true, the scene doesn't fit along with any other windows either.
fn is_beyond_help(scene: Scene, edit effort: Effort) -> Bool {
  scene.is_plainly_overfull() or effort.lend_half(loan => exhaustive.is_hopeless(scene, edit loan))
}

// Looks for a fit for a scene. If it has none by itself, this tries it with some of the `later`
// windows, in their order of rank, since they may fill the holes that it leaves.
fn fit_with_fillers(
  scene: Scene,
  windows: [Window],
  later: [Size],
  grown: Tree?,
  edit effort: Effort,
) -> Attempt {
  // There's only no room if each set of windows that it tried was shown not to fit.
  claim if result is :no_room {
    find_fit called and every find_fit(_, _, _) returned outcome { outcome is :impossible }
  }

  match find_fit(scene, grown, edit effort) {
    :found(tree) => return :fits(Choice { scene, tree })
    :gave_up => return :gave_up
    :impossible => {}
  }

  if later.is_empty() or is_beyond_help(scene, edit effort) { return :no_room }

  // To pass over a window is to minimize it, which rules out all those of lower priority.
  peers = later.filter(index => windows[index].priority == windows[later[0]].priority)
  for at, filler in peers {
    if not effort.spend(steps_per_pane * scene.panes.size) { return :gave_up }
    filled = Scene(scene.area, windows, scene.members() + [filler])
    rest = if at == 0 { later[1..] } else { peers[at + 1..] }
    attempt = fit_with_fillers(filled, windows, rest, none, edit effort)
    if attempt is not :no_room { return attempt }
  }

  :no_room
}

// Tries to show one more window than `choice` does.
fn add_window(
  area: Rect,
  windows: [Window],
  choice: Choice?,
  index: Size,
  later: [Size],
  edit effort: Effort,
) -> Attempt {
  claim if result is :no_room {
    find_fit called and every find_fit(_, _, _) returned outcome { outcome is :impossible }
  }

  last = choice
    else return fit_with_fillers(Scene(area, windows, [index]), windows, later, none, edit effort)

  scene = Scene(area, windows, last.scene.members() + [index])
  grown = last.grown_by(index, scene, edit effort)
  fit_with_fillers(scene, windows, later, grown, edit effort)
}

// Leaves off the lowest ranks until it finds a fit for the rest. A screen that was full before more
// windows came is easier to fit whole than a window at a time, as each step would have holes.
fn head_start(area: Rect, windows: [Window], ranked: [Size], steps: Size) -> Choice? {
  // These come on top of `steps`, so a head start that fails takes nothing from the turns. A 200th
  // of `fitting_steps` pays for guesses at 10,000 panes in all, and a third for about 11 squeezes.
  var guessing = Effort(steps / 200), squeezing = Effort(steps / 3)
  counts = List.filled_by(ranked.size - 1, rank => rank + 1)
  most =
    counts.partition_point(count => not Scene(area, windows, ranked[..count]).is_plainly_overfull())
  for count in reverse counts[..most] {
    if not guessing.spend(steps_per_pane * count) { break }
    scene = Scene(area, windows, ranked[..count])
    if guess_fit(scene) is some(tree) { return Choice { scene, tree } }

    // Adding windows singly will find a fit for a few, but may miss one for more. So those get the
    // same search that they would if the lower ranks weren't there.
    if count <= exhaustive.max_panes { continue }
    if anneal.squeeze(scene, sketch.packed(scene), edit squeezing) is :found(tree) {
      return Choice { scene, tree }
    }
  }

  none
}

// Tries to add each waiting window to the choice. It adds to `ruled_out` those that it shows
// there's no room for.
fn add_waiting(
  area: Rect,
  windows: [Window],
  take choice: Choice?,
  take turns: Turns,
  edit effort: Effort,
  edit ruled_out: List<Size>,
) -> Choice? {
  claim every index in ruled_out {
    (old ruled_out).has(index) or add_window(index: index) returned :no_room
  }

  while turns.current() is some(index) {
    match add_window(area, windows, choice, index, turns.waiting[1..], edit effort) {
      :fits(larger) => {
        turns.keep_all(larger.scene.members())  // Later windows may have come in as fillers.
        choice = larger
      }
      :no_room => {
        ruled_out.push(index)
        turns.leave_out_current()
      }
      :gave_up => turns.leave_out_current()
    }
  }

  choice
}

// Keeps all the windows at once if it can, and otherwise gives each its turn.
fn choose(area: Rect, windows: [Window], steps: Size, edit ruled_out: List<Size>) -> Choice? {
  claim every index in ruled_out {
    (old ruled_out).has(index) or add_window(index: index) returned :no_room
  }

  var turns = Turns(area, windows), effort = Effort(steps)
  if turns.waiting.is_empty() { return none }
  everything = Scene(area, windows, turns.waiting)
  if find_fit(everything, none, edit effort) is :found(tree) {
    return Choice { scene: everything, tree }
  }

  start = head_start(area, windows, turns.waiting, steps)
  turns.keep_first(start?.scene.panes.size else 0)
  add_waiting(area, windows, start, turns, edit effort, edit ruled_out)
}

// A window that's shown late may fill the hole for which one of lower rank was ruled out. This says
// whether one still has no room, now that `larger` has more windows than `layout` shows.
fn stays_ruled_out(index: Size, layout: Layout, larger: Scene, edit effort: Effort) -> Bool {
  // `no_room` speaks of the windows that were kept ahead of it, so only a new one there matters.
  ahead = larger.members().filter(other => ranks_ahead(layout.windows, other, index))
  ahead.all(other => layout.places[other] is :shown(_))
    or is_beyond_help(Scene(layout.area, layout.windows, ahead + [index]), edit effort)
}

// Makes a layout of what the search found, with any other windows that cuts have room for.
fn add_by_cuts(
  area: Rect,
  windows: [Window],
  found: Tiling?,
  steps: Size,
  edit ruled_out: List<Size>,
) -> Layout {
  claim result.area == area and result.windows == windows and result.gained.is_empty()
  claim every index in ruled_out {
    (old ruled_out).has(index) or add_window(index: index) returned :no_room
  }

  claim every index in 0..windows.size {
    if result.places[index] is :minimized(:no_room) { ruled_out.has(index) }
  }

  // The turns that follow the cuts share a fifth as much again, so they add little to the time.
  var effort = Effort(steps / 5)
  cutting.in_rounds(
    found,
    edit ruled_out,
    is_wrapped: false,
    lay_out: (no_room, tiling) => Layout(area, windows, no_room, tiling),
    follow_up: (layout, round, no_room) => {
      no_room.retain(index => stays_ruled_out(index, layout, round.choice.scene, edit effort))
      round.tiling((cut, turns) => {
        add_waiting(area, windows, cut, turns, edit effort, edit no_room)?.annealed_tiling()
      })
    },
  )
}

pub fn arrange(area: Rect, windows: [Window], steps: Size = fitting_steps) -> Layout {
  claim result.area == area and result.windows == windows and result.gained.is_empty()

  // A window is only said to have no room if the search for it came to that answer.
  claim every index in 0..windows.size {
    if result.places[index] is :minimized(:no_room) { add_window(index: index) returned :no_room }
  }

  var ruled_out = List<Size>()
  choice = choose(area, windows, steps, edit ruled_out)
  add_by_cuts(area, windows, choice?.annealed_tiling(), steps, edit ruled_out)
}
