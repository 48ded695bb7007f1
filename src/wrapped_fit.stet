// Searches all wrapped layouts of a small scene, to find one that fits or to show that none does.
//
// Reading order asks nothing of a split's two parts once their panes are chosen. So the room that a
// group needs follows exactly from the room that its parts need, and there's no backtracking.
import ./bounds { Extent, Group, Shapes, add_split, first_pane, has_pane, next_part, pane_count }
import ./effort { Effort }
import ./exhaustive { max_panes }
import ./geometry { Axis }
import ./scene { Scene }
import ./tree { Outcome, Tree }

// Returns the parts of a group that can go on a split's left or upper side.
fn first_parts(scene: Scene, whole: Group) -> List<Group> {
  var parts = List<Group>()

  // The second part's lowest pane ends before the rest of it does. So the first part can have just
  // the panes that this one wasn't left of.
  for lowest in 0..scene.panes.size {
    if not has_pane(whole, lowest) { continue }
    lower = whole & ((1 << lowest) - 1)
    var free = 0
    for index in lowest + 1..scene.panes.size {
      if scene.panes[index].left_count <= lowest { free |= whole & (1 << index) }
    }

    if lower > 0 { parts.push(lower) }
    var chosen = free
    while chosen > 0 {
      parts.push(lower | chosen)
      chosen = next_part(chosen, free)
    }
  }

  parts
}

// The shapes of each group that has been reached so far.
type Table { screen: Extent, shapes: List<Shapes>, is_known: List<Bool> }

fn Table.new(scene: Scene) -> Table {
  var known = Table {
    screen: Extent { width: scene.area.width, height: scene.area.height },
    shapes: List.filled(1 << scene.panes.size, Shapes()),
    is_known: List.filled(1 << scene.panes.size, false),
  }

  for index, pane in scene.panes {
    known.shapes[1 << index] = [Extent { width: pane.min_width, height: pane.min_height }]
    known.is_known[1 << index] = true
  }

  known
}

// Returns false if the effort runs out.
fn Table.work_out(edit self, scene: Scene, whole: Group, edit effort: Effort) -> Bool {
  claim result == not Effort.spend returned false

  parts = first_parts(scene, whole)
  if not effort.spend(parts.size + scene.panes.size) { return false }
  var shapes = Shapes()
  for first in parts {
    second = whole - first
    if not @is_known[first] and not @work_out(scene, first, edit effort) { return false }
    if not @is_known[second] and not @work_out(scene, second, edit effort) { return false }
    for axis in Axis.all {
      add_split(edit shapes, axis, @shapes[first], @shapes[second], @screen)
    }
  }

  @shapes[whole] = shapes
  @is_known[whole] = true
  true
}

fn is_within(shape: Extent, room: Extent) -> Bool {
  shape.width <= room.width and shape.height <= room.height
}

// One of the group's shapes has to be within `room`.
fn Table.tree(self, scene: Scene, whole: Group, room: Extent) -> Tree {
  if pane_count(whole) == 1 { return :leaf(first_pane(whole)) }
  for axis in Axis.all {
    for first in first_parts(scene, whole) {
      for shape in @shapes[first].filter(each => is_within(each, room)) {
        rest = match axis {
          :across => Extent { ..room, width: room.width - shape.width }
          :down => Extent { ..room, height: room.height - shape.height }
        }

        if @shapes[whole - first].any(each => is_within(each, rest)) {
          return :split(axis, @tree(scene, first, shape), @tree(scene, whole - first, rest))
        }
      }
    }
  }

  panic("each of a group's shapes came from one of its splits")
}

// Each pane has to fit the screen alone.
pub fn find(scene: Scene, edit effort: Effort) -> Outcome {
  // A search that was cut short gives up, and nothing else does but one that's too large to begin.
  claim (result is :gave_up) == (scene.panes.size > max_panes or Effort.spend returned false)

  if scene.panes.size > max_panes or not effort.spend(1 << scene.panes.size) { return :gave_up }
  var known = Table(scene)
  whole = (1 << scene.panes.size) - 1
  if not known.is_known[whole] and not known.work_out(scene, whole, edit effort) { return :gave_up }
  if known.shapes[whole].is_empty() { return :impossible }
  :found(known.tree(scene, whole, known.screen))
}
