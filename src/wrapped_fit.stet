// Searches all wrapped layouts of a small scene, to find one that fits or to show that none does.
//
// Reading order asks nothing of a split's two parts once their panes are chosen. So the room that a
// group needs follows exactly from the room that its parts need, and there's no backtracking.
import random
import ./bounds { Extent, Group, Shapes, add_split, first_pane, has_pane, next_part, pane_count }
import ./effort { Effort }
import ./exhaustive { max_panes }
import ./geometry { Axis, Rect }
import ./scene { Scene }
import ./tree { Outcome, Tree }

fn all_panes(scene: Scene) -> Group { (1 << scene.panes.size) - 1 }

// Returns the parts of a group that can go on a split's left or upper side.
fn first_parts(scene: Scene, whole: Group) -> List<Group> {
  var parts = List<Group>()

  // The second part's lowest pane ends before the rest of it does. So the first part can have just
  // the panes that this one wasn't left of.
  for lowest in 0..scene.panes.size {
    if not has_pane(whole, lowest) { continue }
    lower = whole & ((1 << lowest) - 1)
    var free = 0
    for index in lowest + 1..scene.panes.size {
      if scene.panes[index].left_count <= lowest { free |= whole & (1 << index) }
    }

    if lower > 0 { parts.push(lower) }
    var chosen = free
    while chosen > 0 {
      parts.push(lower | chosen)
      chosen = next_part(chosen, free)
    }
  }

  parts
}

// The pixels of the screen that the panes outside a group don't need.
fn pixels_left_for(scene: Scene, group: Group) -> i128 {
  var pixels: i128 = scene.area.width * scene.area.height
  for index, pane in scene.panes {
    if not has_pane(group, index) { pixels -= pane.min_width * pane.min_height }
  }

  pixels
}

// The shapes of each group that has been reached so far. Those that leave too few pixels for the
// other panes are dropped, which on a crowded screen is nearly all of them.
type Table {
  screen: Extent,
  is_known: List<Bool>,
  shapes: List<Shapes>,
  left_counts: List<Size>,  // The greatest of each group's panes.
}

fn Table.new(scene: Scene) -> Table {
  var known = Table {
    screen: Extent { width: scene.area.width, height: scene.area.height },
    is_known: List.filled(1 << scene.panes.size, false),
    shapes: List.filled(1 << scene.panes.size, Shapes()),
    left_counts: [0],
  }

  for index, pane in scene.panes {
    known.shapes[1 << index] = [Extent { width: pane.min_width, height: pane.min_height }]
    known.is_known[1 << index] = true
    known.left_counts.append(known.left_counts.map(count => max(count, pane.left_count)))
  }

  known
}

// Returns false if the effort runs out.
fn Table.work_out(edit self, scene: Scene, whole: Group, edit effort: Effort) -> Bool {
  claim result == not Effort.spend returned false

  parts = first_parts(scene, whole)
  if not effort.spend(parts.size + scene.panes.size) { return false }
  var shapes = Shapes()
  for first in parts {
    second = whole - first
    if not @is_known[first] and not @work_out(scene, first, edit effort) { return false }
    if @shapes[first].is_empty() { continue }
    if not @is_known[second] and not @work_out(scene, second, edit effort) { return false }
    if @shapes[second].is_empty() { continue }

    // Two parts that can go either way round have the same shapes both ways.
    if first < second and @left_counts[second] <= first_pane(first) { continue }
    if not effort.spend(3 * (@shapes[first].size + @shapes[second].size)) { return false }
    for axis in Axis.all {
      add_split(edit shapes, axis, @shapes[first], @shapes[second], @screen)
    }
  }

  most_pixels = pixels_left_for(scene, whole)
  shapes.retain(shape => shape.width * shape.height <= most_pixels)
  @shapes[whole] = shapes
  @is_known[whole] = true
  true
}

// Returns the table for all of a scene's panes, or none if that's too much work.
fn full_table(scene: Scene, edit effort: Effort) -> Table? {
  if scene.panes.size > max_panes or not effort.spend(1 << scene.panes.size) { return none }
  var known = Table(scene)
  if scene.panes.size > 1 and not known.work_out(scene, all_panes(scene), edit effort) {
    return none
  }

  known
}

// Returns the least of a room's length that a group needs, or none if it doesn't fit there.
fn Table.least_length(self, group: Group, room: Rect, axis: Axis) -> Int? {
  fitting =
    @shapes[group].filter(shape => shape.width <= room.width and shape.height <= room.height)
  if axis is :across { fitting.first()?.width } else { fitting.last()?.height }
}

// Draws any of a group's trees that fit in a room. There has to be one.
fn Table.draw(self, scene: Scene, whole: Group, room: Rect, edit rng: random.Rng) -> Tree {
  if pane_count(whole) == 1 { return :leaf(first_pane(whole)) }
  var splits =
    first_parts(scene, whole).flat_map(first => [(first, Axis.across), (first, Axis.down)])
  loop {
    (first, axis) = splits.swap_remove(rng.below(splits.size))
    second = whole - first
    earliest = @least_length(first, room, axis) else continue
    latest = room.length(axis) - (@least_length(second, room, axis) else continue)
    if earliest > latest { continue }
    (first_room, second_room) = room.cut(axis, rng.between(earliest, latest))
    return :split(
      axis,
      @draw(scene, first, first_room, edit rng),
      @draw(scene, second, second_room, edit rng),
    )
  }
}

// Each pane has to fit the screen alone.
pub fn find(scene: Scene, edit effort: Effort) -> Outcome {
  // A search that was cut short gives up, and nothing else does but one that's too large to begin.
  claim (result is :gave_up) == (scene.panes.size > max_panes or Effort.spend returned false)

  known = full_table(scene, edit effort) else return :gave_up
  if known.shapes[all_panes(scene)].is_empty() { return :impossible }
  var rng = random.new(0)
  :found(known.draw(scene, all_panes(scene), scene.area, edit rng))
}

// Draws `count` trees that fit a scene, or fewer if that's too much work. There has to be one.
pub fn draw(scene: Scene, count: Size, edit effort: Effort) -> List<Tree> {
  known = full_table(scene, edit effort) else return []
  steps_per_tree = 10 * first_parts(scene, all_panes(scene)).size
  var trees = List<Tree>(), rng = random.new(0)
  while trees.size < count and effort.spend(steps_per_tree) {
    trees.push(known.draw(scene, all_panes(scene), scene.area, edit rng))
  }

  trees
}
