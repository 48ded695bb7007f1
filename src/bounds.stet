// Works out, for every group of a small scene's panes, the least room that it could need.
//
// These are lower bounds. They take in the minimum sizes and the order at each split, but not that
// a pane in one row may have to stay left of a pane in another.
import ./geometry { Axis }
import ./scene { Scene }

// Bit i says whether pane i is in the group.
pub type Group = Size

pub data Extent { width: Int, height: Int }

// The extents that a group could fit in, from narrow and tall to wide and short. None of them is
// inside another, and none is larger than the screen.
pub type Shapes = List<Extent>

pub type Bounds {
  pub readonly allows_holes: Bool,  // Whether the panes may leave some of the screen bare.
  pub readonly screen: Extent,
  shapes: List<Shapes>,   // For each group.
  left_of: List<Group>,   // For each group, the panes that were left of any of its own.
  leftmost: List<Group>,  // For each group, its panes that had none of the others to their left.
}

pub fn has_pane(group: Group, pane: Size) -> Bool { (group >> pane) % 2 == 1 }
pub fn first_pane(group: Group) -> Size { u64(group).trailing_zeros() }
pub fn pane_count(group: Group) -> Size { u64(group).count_ones() }

// Returns the next smaller group inside `whole`, so that a loop can visit them all.
pub fn next_part(part: Group, whole: Group) -> Group { (part - 1) & whole }

fn add_shape(edit shapes: Shapes, new: Extent) {
  if shapes.any(shape => shape.width <= new.width and shape.height <= new.height) { return }
  shapes.retain(shape => shape.width < new.width or shape.height < new.height)
  shapes.insert(shapes.partition_point(shape => shape.width < new.width), new)
}

// Adds the shapes of a split to `shapes`. Side by side, only a shorter shape for the taller part
// can help, so one pass over both lists is enough. The same goes for the wider part of a stack.
pub fn add_split(
  edit shapes: Shapes,
  axis: Axis,
  first: [Extent],
  second: [Extent],
  screen: Extent,
) {
  var i = 0, j = 0
  while i < first.size and j < second.size {
    a = if axis is :across { first[i] } else { first[first.size - 1 - i] }
    b = if axis is :across { second[j] } else { second[second.size - 1 - j] }
    both = match axis {
      :across => Extent { width: a.width + b.width, height: max(a.height, b.height) }
      :down => Extent { width: max(a.width, b.width), height: a.height + b.height }
    }

    if both.width > screen.width or both.height > screen.height { return }
    add_shape(edit shapes, both)
    is_first_limiting = if axis is :across { a.height > b.height } else { a.width > b.width }
    if is_first_limiting { i += 1 } else { j += 1 }
  }
}

// Says whether the order could allow a split. Without holes, both rows of a stack reach both of its
// sides, so each needs a pane that had nothing to its left, and one that had nothing to its right.
pub fn Bounds.allows(self, axis: Axis, first: Group, second: Group) -> Bool {
  if axis is :across { return (@left_of[first] & second) == 0 }
  if @allows_holes { return true }
  whole = first | second
  ends = [@leftmost[whole], whole & ~@left_of[whole]]
  ends.all(end => (first & end) != 0 and (second & end) != 0)
}

pub fn Bounds.shapes_of(self, group: Group) -> [Extent] { @shapes[group] }

fn Bounds.shapes_from_parts(self, whole: Group) -> Shapes {
  var shapes = Shapes(), first = next_part(whole, whole)

  // The order of two parts doesn't change their extent, so each pair is only visited once.
  while first > whole - first {
    second = whole - first
    if @allows(:across, first, second) or @allows(:across, second, first) {
      add_split(edit shapes, :across, @shapes[first], @shapes[second], @screen)
    }

    if @allows(:down, first, second) {
      add_split(edit shapes, :down, @shapes[first], @shapes[second], @screen)
    }

    first = next_part(first, whole)
  }

  shapes
}

// This takes about 3^n steps for n panes, each of which has to fit the screen alone.
pub fn Bounds.new(scene: Scene, allows_holes: Bool = false) -> Bounds {
  screen = Extent { width: scene.area.width, height: scene.area.height }
  var bounds = Bounds { allows_holes, screen, shapes: [[]], left_of: [0], leftmost: [0] }
  for group in 1..(1 << scene.panes.size) {
    var left_of = 0, leftmost = 0
    for index, pane in scene.panes {
      if not has_pane(group, index) { continue }
      left_of |= (1 << pane.left_count) - 1
      if pane.left_count <= first_pane(group) { leftmost |= 1 << index }
    }

    bounds.left_of.push(left_of)
    bounds.leftmost.push(leftmost)
    first = scene.panes[first_pane(group)]
    bounds.shapes.push(
      if pane_count(group) == 1 {
        [Extent { width: first.min_width, height: first.min_height }]
      } else {
        bounds.shapes_from_parts(group)
      }
    )
  }

  bounds
}
