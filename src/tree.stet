// Nested splits whose positions haven't been chosen yet.
import random
import ./geometry { Axis }

// A leaf is an index into a scene's panes.
pub type Tree = leaf(Size) | split(Axis, Tree, Tree)

// What came of looking for a tree that fits a scene.
pub type Outcome = found(Tree) | impossible | gave_up

pub fn Tree.node_count(self) -> Int {
  if self is :split(_, first, second) { 1 + first.node_count() + second.node_count() } else { 1 }
}

// Nodes are numbered from 0, each before its parts.
fn Tree.change_node(edit self, number: Int, change: fn(edit Tree)) {
  if number == 0 { return change(edit self) }
  :split(_, first, second) = edit self else panic("a leaf has only one node")
  first_count = first.node_count()
  if number <= first_count {
    first.change_node(number - 1, change)
  } else {
    second.change_node(number - 1 - first_count, change)
  }
}

fn Tree.swap_leaves(edit self, a: Size, b: Size) {
  match edit self {
    :leaf(pane) => if pane == a { pane = b } else if pane == b { pane = a }
    :split(_, first, second) => {
      first.swap_leaves(a, b)
      second.swap_leaves(a, b)
    }
  }
}

fn Tree.swap_parts(edit self) {
  if edit self is :split(_, first, second) { swap(edit first, edit second) }
}

// Removes one of a split's parts and returns it, or returns none for a leaf.
fn Tree.remove_part(edit self, is_first: Bool) -> Tree? {
  :split(_, first, second) = copy self else return none
  self = if is_first { second } else { first }
  if is_first { first } else { second }
}

// Splits a node's room between that node and `part`.
pub fn Tree.add_part(edit self, number: Int, part: Tree, axis: Axis, is_first: Bool) {
  @change_node(number, node => {
    node = :split(axis, copy node, copy part)
    if is_first { node.swap_parts() }
  })
}

// Moves up the leaves from `pane` on, as when a pane is inserted there in the scene.
pub fn Tree.make_way_for(edit self, pane: Size) {
  match edit self {
    :leaf(other) => if other >= pane { other += 1 }
    :split(_, first, second) => {
      first.make_way_for(pane)
      second.make_way_for(pane)
    }
  }
}

fn Tree.move_part(edit self, edit rng: random.Rng) {
  var removed: Tree? = none
  @change_node(rng.below(@node_count()), node => removed = node.remove_part(rng.chance(0.5)))
  part = removed else return
  axis = if rng.chance(0.5) { Axis.across } else { :down }
  @add_part(rng.below(@node_count()), part, axis, is_first: rng.chance(0.5))
}

// Makes a small random change, which may happen to be none. Any tree can be reached from any other.
pub fn Tree.vary(edit self, edit rng: random.Rng) {
  leaf_count = (@node_count() + 1) / 2
  match rng.below(8) {
    0 => @change_node(rng.below(@node_count()), node => node.swap_parts())
    1 | 2 => @swap_leaves(rng.below(leaf_count), rng.below(leaf_count))
    else => @move_part(edit rng)
  }
}
