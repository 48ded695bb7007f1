fn Tree.leaves(self) -> List<Size> {
  match self {
    :leaf(pane) => [pane]
    :split(_, first, second) => first.leaves() + second.leaves()
  }
}

test "changes reach all 48 trees of three panes, and lose no pane" {
  var tree = Tree.split(:across, :leaf(0), :split(:down, :leaf(1), :leaf(2)))
  var rng = random.new(1), seen = Set<Text>()
  for _ in 0..5000 {
    tree.vary(edit rng)
    expect tree.leaves().sorted() == [0, 1, 2]
    seen.add("{tree}")
  }

  // There are 6 orders, 2 ways to nest and 4 choices of axes.
  expect seen.size == 48
}
