// Shares a length among panes in proportion to their frames' lengths, as far as the gaps allow.
//
// Imagine that every pane grows to the same multiple of its frame's length, the scale, but is never
// shorter than its minimum. At some scale, a chain of gaps from one fixed line to another is full.
// Its lines are fixed there, and the other panes go on growing. So a pane only falls short where
// those that it could take from are at their minimum, or have no larger a share.
import ./outline { Outline }
import ./scene { Scene }
import ./spacing { Line, end_line, start_line }

// A gap whose length is `growth` times the scale, or `least` if that's more.
data GrowingGap { before: Line, after: Line, least: F64, growth: F64 }

// Only the gaps that panes fill grow, each by the length of its pane's frame as given.
fn growing_gaps(scene: Scene, outline: Outline) -> List<GrowingGap> {
  var gaps = outline.spacing.gaps.map(gap => {
    GrowingGap { before: gap.before, after: gap.after, least: F64(gap.pixels), growth: 0.0 }
  })

  for pane, gap in outline.pane_gaps {
    gaps[gap].growth = F64(scene.panes[pane].frame.length(outline.axis))
  }

  gaps
}

// Where a line is, as that depends on the scale. Until it's fixed, it's at the end of the longest
// chain from one that is, and `from` is that chain's line before it.
data Reach { base: F64, growth: F64 = 0.0, from: Line = start_line, is_fixed: Bool = false }

fn Reach.position(self, scale: F64) -> F64 { @base + @growth * scale }

fn Reach.past(self, gap: GrowingGap, scale: F64) -> Reach {
  if scale * gap.growth > gap.least {
    Reach { base: @base, growth: @growth + gap.growth, from: gap.before }
  } else {
    Reach { base: @base + gap.least, growth: @growth, from: gap.before }
  }
}

fn find_longest_chains(edit lines: [Reach], gaps: [GrowingGap], scale: F64) {
  for gap in gaps {
    if not lines[gap.after].is_fixed { lines[gap.after] = Reach { base: -F64.infinity() } }
  }

  loop {
    var is_settled = true
    for gap in gaps {
      if lines[gap.after].is_fixed { continue }
      reach = lines[gap.before].past(gap, scale)
      if reach.position(scale) <= lines[gap.after].position(scale) { continue }
      lines[gap.after] = reach
      is_settled = false
    }

    if is_settled { return }
  }
}

// Returns the scale at which the first chain is full, and that chain's last line before the fixed
// one. It starts too high, and comes down by Newton's method, which takes a few rounds.
fn first_full_chain(edit lines: [Reach], gaps: [GrowingGap], length: Int) -> (F64, Line) {
  var scale = F64(length + 1), last: Line = start_line
  loop {
    find_longest_chains(edit lines, gaps, scale)
    var lowest = scale
    for gap in gaps {
      if not lines[gap.after].is_fixed { continue }
      reach = lines[gap.before].past(gap, scale)
      if reach.growth == 0.0 { continue }
      full_at = (lines[gap.after].base - reach.base) / reach.growth
      if full_at >= lowest { continue }
      lowest = full_at
      last = gap.before
    }

    if lowest == scale { return (scale, last) }
    scale = lowest
  }
}

// Returns where each line would like to be, to the nearest pixel. The gaps have to fit the screen.
// A fence that holds nothing back is left at 0.
pub fn wishes(scene: Scene, outline: Outline) -> List<Int> {
  length = scene.area.length(outline.axis)
  var gaps = growing_gaps(scene, outline)
  var lines = List.filled(outline.spacing.line_count, Reach { base: 0.0 })
  lines[start_line].is_fixed = true
  lines[end_line] = Reach { base: F64(length), is_fixed: true }
  loop {
    gaps.retain(gap => not lines[gap.before].is_fixed or not lines[gap.after].is_fixed)
    if gaps.all(gap => gap.growth == 0.0) { break }
    (scale, last) = first_full_chain(edit lines, gaps, length)
    var line = last
    while not lines[line].is_fixed {
      reach = lines[line]
      lines[line] = Reach { base: reach.position(scale), is_fixed: true }
      line = reach.from
    }
  }

  lines.map(line => {
    if not line.is_fixed { return 0 }
    line.base.round().to_int() else panic("a fixed line is on the screen")
  })
}
