// Nested splits whose positions haven't been chosen yet.
import ./geometry { Axis }

// A leaf is an index into a scene's panes.
pub type Tree = leaf(Size) | split(Axis, Tree, Tree)

// What came of looking for a tree that fits a scene.
pub type Outcome = found(Tree) | impossible | gave_up
