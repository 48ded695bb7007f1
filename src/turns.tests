import ./samples { window }

const screen = Rect(0, 0, 100, 100)

fn with_priorities(priorities: [Int]) -> List<Window> {
  priorities.map(priority => window(screen, 1, 1, priority))
}

test "turns go by priority and then by the input, and pass over a window that's too large" {
  windows = with_priorities([1, 2, 1, 2]) + [window(screen, 101, 1, 9)]
  expect Turns(screen, windows).waiting == [1, 3, 0, 2]
}

test "once a window is left out, only the others of its priority still wait" {
  windows = with_priorities([3, 2, 2, 1])
  var turns = Turns(screen, windows)
  turns.keep_first(1)
  turns.leave_out_current()
  expect turns.waiting == [2]
}
