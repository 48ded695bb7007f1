// Searches all nested splits of a small scene, to find one that fits or to show that none does.
//
// It starts with all of the panes in one group, and splits groups until each is a single pane. It
// turns back as soon as the bounds or the order rule out what it has so far.
import ./bounds { Bounds, Group, Shapes, add_split, first_pane, has_pane, next_part, pane_count }
import ./effort { Effort }
import ./geometry { Axis }
import ./scene { Scene }
import ./spacing { Line, Spacing, end_line, start_line }
import ./tree { Outcome, Tree }

// The bounds take three times as long for each pane, and a tenth of a second at this many.
pub const max_panes = 14

// A group that's still to be split. The first part of a split is barred from splitting the same way
// again, since (a b) c has the same layouts as a (b c).
data Open { group: Group, barred: Axis? }

type Draft = open(Open) | split(Axis, Draft, Draft)

// Returns the groups that have more than one pane.
fn Draft.open_groups(self) -> List<Open> {
  match self {
    :open(open) => if pane_count(open.group) > 1 { [open] } else { [] }
    :split(_, first, second) => first.open_groups() + second.open_groups()
  }
}

fn Draft.with_split(self, axis: Axis, first: Group, second: Group) -> Draft {
  match self {
    :open(open) if open.group == first + second => :split(
      axis,
      :open(Open { group: first, barred: axis }),
      :open(Open { group: second, barred: none }),
    )
    :open(open) => :open(open)
    :split(outer, a, b) => {
      :split(outer, a.with_split(axis, first, second), b.with_split(axis, first, second))
    }
  }
}

fn Draft.shapes(self, bounds: Bounds) -> Shapes {
  match self {
    :open(open) => copy bounds.shapes_of(open.group)
    :split(axis, first, second) => {
      var shapes = Shapes()
      add_split(edit shapes, axis, first.shapes(bounds), second.shapes(bounds), bounds.screen)
      shapes
    }
  }
}

// Adds what's known so far about the panes' left and right edges.
fn Draft.add_gaps(
  self,
  scene: Scene,
  bounds: Bounds,
  edit spacing: Spacing,
  start: Line,
  end: Line,
) {
  match self {
    :open(open) => for index, pane in scene.panes {
      if not has_pane(open.group, index) { continue }
      fills_it = pane_count(open.group) == 1 and not bounds.allows_holes
      (left, right) = if fills_it { (start, end) } else { (spacing.add_line(), spacing.add_line()) }
      spacing.keep_apart(start, left, 0)
      spacing.keep_apart(left, right, pane.min_width)
      spacing.keep_apart(right, end, 0)
      spacing.keep_in_order(scene, index, left, right)
    }
    :split(:across, first, second) => {
      line = spacing.add_line()
      first.add_gaps(scene, bounds, edit spacing, start, line)
      second.add_gaps(scene, bounds, edit spacing, line, end)
    }
    :split(:down, first, second) => {
      first.add_gaps(scene, bounds, edit spacing, start, end)
      second.add_gaps(scene, bounds, edit spacing, start, end)
    }
  }
}

// Once every group is a single pane, this says exactly whether the draft fits.
fn Draft.could_fit(self, scene: Scene, bounds: Bounds) -> Bool {
  if @shapes(bounds).is_empty() { return false }
  var spacing = Spacing.with_fences(scene)
  @add_gaps(scene, bounds, edit spacing, start_line, end_line)
  spacing.latest(scene.area.width) is not none
}

fn Draft.finished(self) -> Tree {
  match self {
    :open(open) => :leaf(first_pane(open.group))
    :split(axis, first, second) => :split(axis, first.finished(), second.finished())
  }
}

fn is_worth_trying(bounds: Bounds, open: Open, axis: Axis, first: Group) -> Bool {
  second = open.group - first

  // Which row of a stack is on top makes no difference to whether it fits.
  is_repeat = open.barred == axis or (axis is :down and first < second)
  not is_repeat
    and bounds.allows(axis, first, second)
    and not bounds.shapes_of(first).is_empty()
    and not bounds.shapes_of(second).is_empty()
}

// Returns the drafts that could still fit after one group is split, or none if the effort runs out.
// It stops once it has `enough`.
fn Draft.next_drafts(
  self,
  scene: Scene,
  bounds: Bounds,
  open: Open,
  enough: Int,
  edit effort: Effort,
) -> List<Draft>? {
  claim (result is none) == (Effort.spend returned false)

  if not effort.spend(1 << pane_count(open.group)) { return none }
  var drafts = List<Draft>()

  // Columns come first, because only a stack can break the order in ways that the bounds miss.
  for axis in [Axis.across, :down] {
    var first = next_part(open.group, open.group)
    while first > 0 and drafts.size < enough {
      if is_worth_trying(bounds, open, axis, first) {
        if not effort.spend(10 * scene.panes.size) { return none }
        draft = @with_split(axis, first, open.group - first)
        if draft.could_fit(scene, bounds) { drafts.push(draft) }
      }

      first = next_part(first, open.group)
    }
  }

  drafts
}

fn Draft.complete(self, scene: Scene, bounds: Bounds, edit effort: Effort) -> Outcome {
  claim (result is :gave_up) == (Effort.spend returned false)

  // Splitting the group with the fewest choices finds a dead end before it can be multiplied by
  // the choices of the others.
  var fewest: List<Draft>? = none
  for open in @open_groups().sorted_by(each => pane_count(each.group)) {
    enough = fewest?.size else Int.max_value()
    drafts = @next_drafts(scene, bounds, open, enough, edit effort) else return :gave_up
    if drafts.size < enough { fewest = drafts }
  }

  choices = fewest else return :found(@finished())
  for draft in choices {
    outcome = draft.complete(scene, bounds, edit effort)
    if outcome is not :impossible { return outcome }
  }

  :impossible
}

fn search(scene: Scene, allows_holes: Bool, edit effort: Effort) -> Outcome {
  count = scene.panes.size
  if count > max_panes or not effort.spend(3.pow(count)) { return :gave_up }
  Draft.open(Open { group: (1 << count) - 1, barred: none })
    .complete(scene, Bounds(scene, allows_holes), edit effort)
}

// Each pane has to fit the screen alone.
pub fn find_fit(scene: Scene, edit effort: Effort) -> Outcome {
  // A search that was cut short gives up, and nothing else does but one that's too large to begin.
  claim (result is :gave_up) == (scene.panes.size > max_panes or Effort.spend returned false)

  search(scene, allows_holes: false, edit effort)
}

// Panes that don't fit by themselves may fit along with others, which fill the holes that their
// order leaves. If this is true, they don't even fit with holes, so no others can help.
pub fn is_hopeless(scene: Scene, edit effort: Effort) -> Bool {
  claim if result {
    scene.panes.size <= max_panes and not Effort.spend returned false
  }

  search(scene, allows_holes: true, edit effort) is :impossible
}
