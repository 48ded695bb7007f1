// Moves lines along one axis to multiples of a step, as far as the gaps between them allow.
//
// Lines can't be moved one at a time, since a window at its minimum size may only let its two edges
// move together. So each line has a few spots that it could take, and these are narrowed down.
import ./geometry { Step }
import ./spacing { Gap, Line, end_line, start_line }

// A tie goes to the lower one.
fn nearest_multiple(position: Int, step: Step) -> Int {
  claim result % step == 0 and -step <= 2 * (result - position) < step

  past = position.floor_mod(step)
  if 2 * past <= step { position - past } else { position - past + step }
}

// A line may stay, or go to the multiple on either side of it.
fn spots_around(position: Int, step: Step) -> List<Int> {
  below = position - position.floor_mod(step)
  if below == position { [position] } else { [below, position, below + step] }
}

// Each line's spots, from low to high, and the gaps that it's at either end of. Once it's settled,
// the lines' lowest spots keep every gap, and so do their highest.
type Leeway { spots: List<List<Int>>, gaps: List<List<Gap>> }

fn Leeway.new(gaps: [Gap], positions: [Int], step: Step) -> Leeway {
  var leeway = Leeway {
    spots: positions.map(position => spots_around(position, step)),
    gaps: List.filled(positions.size, List<Gap>()),
  }

  for line in [start_line, end_line] { leeway.spots[line] = [positions[line]] }
  for gap in gaps {
    leeway.gaps[gap.before].push(gap)
    leeway.gaps[gap.after].push(gap)
  }

  for line in 0..positions.size { leeway.settle(line) }
  leeway
}

fn Leeway.lowest(self, line: Line) -> Int { @spots[line][0] }
fn Leeway.highest(self, line: Line) -> Int { @spots[line][@spots[line].size - 1] }

// Drops the spots that a line's gaps rule out, and then those that this rules out in turn.
fn Leeway.settle(edit self, line: Line) {
  var changed: List<Line> = [line]
  while changed.pop() is some(next) {
    for gap in @gaps[next] {
      least = @lowest(gap.before) + gap.pixels
      if @lowest(gap.after) < least {
        @spots[gap.after].retain(spot => spot >= least)
        changed.push(gap.after)
      }

      most = @highest(gap.after) - gap.pixels
      if @highest(gap.before) > most {
        @spots[gap.before].retain(spot => spot <= most)
        changed.push(gap.before)
      }
    }
  }
}

// Keeps just the multiples that a line wants, if it still has any. A multiple is its lowest spot or
// its highest, so this never leaves another line with none.
fn Leeway.prefer(edit self, line: Line, is_wanted: fn(Int) -> Bool) {
  if not @spots[line].any(is_wanted) { return }
  @spots[line].retain(is_wanted)
  @settle(line)
}

// Returns new positions, given ones that keep every gap. It puts each of `edges` on a multiple if
// it can, and then each on its nearest if it can, from the lowest up. The screen's two edges stay,
// and any other line just makes way.
pub fn to_multiples(gaps: [Gap], positions: [Int], edges: [Line], step: Step) -> List<Int> {
  var leeway = Leeway(gaps, positions, step)
  in_order = edges.sorted_by(line => positions[line])
  for line in in_order { leeway.prefer(line, spot => spot.floor_mod(step) == 0) }
  for line in in_order {
    leeway.prefer(line, spot => spot == nearest_multiple(positions[line], step))
  }

  List.filled_by(positions.size, line => leeway.lowest(line))
}
