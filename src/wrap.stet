// Shows more of a screen's windows than a layout does, if wrapping them into rows makes room.
import ./anneal
import ./choice { Choice }
import ./cutting
import ./effort { Effort }
import ./layout { Layout, Tiling, only_shows_more }
import ./placement
import ./scene { Scene }
import ./sketch { guess_fit, steps_per_pane }
import ./tree { Outcome, Tree }
import ./turns { Turns }
import ./wrapped_fit

// What one screen may spend on finding wrapped fits, which comes to a second or so.
const wrapping_steps = 200_000_000

// What it may then spend on drawing other trees to compare.
const drawing_steps = 25_000_000

// Gains as many of the top ranks at once as a guess will hold. It tries them all first, whatever
// that costs, so a fit that plain rows show is never missed.
fn head_start(plain: Layout, waiting: [Size]) -> Choice? {
  shown = plain.shown()
  var choice: Choice? = none, fewest = 0, most = waiting.size, count = most
  while fewest < most {
    scene = Scene(plain.area, plain.windows, shown[..] + waiting[..count], is_wrapped: true)
    if guess_fit(scene) is some(tree) {
      choice = Choice { scene, tree }
      fewest = count
    } else {
      most = count - 1
    }

    count = (fewest + most + 1) / 2
  }

  choice
}

// Guessing has its own allowance, so an easy fit is still found after the searches have used
// theirs.
type Allowance { searching: Effort, guessing: Effort }

// A guess costs far less than a search, so a fifth as much is enough for those.
fn Allowance.new(steps: Size) -> Allowance {
  Allowance { searching: Effort(steps), guessing: Effort(steps / 5) }
}

// Looks for a fit for a scene, which has one more window than `choice`.
fn fit_window(index: Size, scene: Scene, choice: Choice?, edit allowance: Allowance) -> Outcome {
  claim if result is :impossible {
    scene.is_plainly_overfull() or wrapped_fit.find returned :impossible
  }

  if scene.is_plainly_overfull() { return :impossible }
  grown = if choice is some(last) {
    last.grown_by(index, scene, edit allowance.guessing)
  } else {
    none
  }

  if grown is some(tree) and placement.fits(scene, tree) { return :found(tree) }
  if guess_fit(scene) is some(tree) { return :found(tree) }

  outcome = wrapped_fit.find(scene, edit allowance.searching)
  if outcome is not :gave_up { return outcome }
  allowance.guessing.lend_half(
    loan => anneal.squeeze(scene, grown else sketch.packed(scene), edit loan)
  )
}

// Tries to add each waiting window to the choice, or if there's none yet, to those that `plain`
// shows. It adds to `ruled_out` those that it shows there's no room for.
//
// A wrapped layout is still one if a window leaves it. So unlike in a plain layout, later windows
// can never help one to fit.
fn gain_waiting(
  plain: Layout,
  take choice: Choice?,
  take turns: Turns,
  steps: Size,
  edit ruled_out: List<Size>,
) -> Choice? {
  claim every index in ruled_out {
    (old ruled_out).has(index) or fit_window(index: index) returned :impossible
  }

  var allowance = Allowance(steps)
  var kept = choice?.scene.members() else plain.shown()
  while turns.current() is some(index) and allowance.guessing.spend(steps_per_pane * kept.size) {
    scene = Scene(plain.area, plain.windows, copy kept + [index], is_wrapped: true)
    match fit_window(index, scene, choice, edit allowance) {
      :found(tree) => {
        turns.keep_first(1)
        kept.push(index)
        choice = Choice { scene, tree }
      }
      :impossible => {
        ruled_out.push(index)
        turns.leave_out_current()
      }
      :gave_up => turns.leave_out_current()
    }
  }

  choice
}

// Tries the minimized windows, and returns none if it gains none.
fn gain(plain: Layout, steps: Size, edit ruled_out: List<Size>) -> Choice? {
  claim every index in ruled_out {
    (old ruled_out).has(index) or fit_window(index: index) returned :impossible
  }

  var turns = Turns.of_minimized(plain)
  choice = head_start(plain, turns.waiting)
  if choice is some(start) { turns.keep_all(start.scene.members()) }
  gain_waiting(plain, choice, turns, steps, edit ruled_out)
}

// Few changes to a tight tree keep the reading order, so annealing seldom gets from rows to
// columns. It starts from the best of many trees instead.
fn redrawn_tiling(choice: Choice) -> Tiling {
  scene = choice.scene
  var effort = Effort(drawing_steps)
  trees = wrapped_fit.draw(scene, 500 * scene.panes.size, edit effort) + [choice.tree]
  tree = trees.min_by(each => anneal.disturbance_of(scene, each) else panic("each tree fits"))
    else panic("there's at least one tree")
  Choice { scene, tree }.annealed_tiling()
}

// Makes a layout of what wrapping gained, with any other windows that cuts have room for.
fn gain_by_cuts(plain: Layout, found: Tiling?, steps: Size, edit ruled_out: List<Size>) -> Layout {
  claim only_shows_more(plain, result)
  claim every index in ruled_out {
    (old ruled_out).has(index) or fit_window(index: index) returned :impossible
  }

  claim every index in 0..plain.windows.size {
    if result.places[index] is :minimized(:no_room) {
      ruled_out.has(index) and plain.places[index] is not :minimized(:not_found)
    }
  }

  // The turns of each round get a fifth as much again, so they add little to the time.
  steps_per_round = steps / 5
  cutting.in_rounds(
    found,
    edit ruled_out,
    is_wrapped: true,
    lay_out: (no_room, tiling) => plain.wrapped(no_room, tiling),
    follow_up: (_, round, no_room) => round.tiling((cut, turns) => {
      gain_waiting(plain, cut, turns, steps_per_round, edit no_room).map(redrawn_tiling)
    }),
  )
}

pub fn show_more(plain: Layout, steps: Size = wrapping_steps) -> Layout {
  claim only_shows_more(plain, result)

  // A window is only said to have no room if the search for it came to that answer, and the plain
  // search didn't give up on it.
  claim every index in 0..plain.windows.size {
    if result.places[index] is :minimized(:no_room) {
      fit_window(index: index) returned :impossible
        and plain.places[index] is not :minimized(:not_found)
    }
  }

  var ruled_out = List<Size>()
  choice = gain(plain, steps, edit ruled_out)
  gain_by_cuts(plain, choice.map(redrawn_tiling), steps, edit ruled_out)
}
