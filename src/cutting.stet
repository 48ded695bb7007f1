// Shows windows that the search gave up on, by cutting a shown window's rectangle in two.
//
// This is quick and never gives up, so it goes last, on the rectangles that would be printed.
import ./choice { Choice }
import ./geometry { Axis, Rect }
import ./layout { Layout, Tile, Tiling }
import ./prepared { Window }
import ./scene { Scene }
import ./tilings
import ./turns { Turns }

// The tile at `host` keeps `rest`, and gives up `part`.
data Cut { host: Size, rest: Rect, part: Rect }

// A screen's shown windows, as they're being cut.
type Board { windows: [Window], tiles: List<Tile>, is_wrapped: Bool }

fn Board.may_stand(self, a: Window, a_rect: Rect, b: Window, b_rect: Rect) -> Bool {
  not a.was_left_of(b) or a_rect.is_left_of(b_rect) or (@is_wrapped and a_rect.is_above(b_rect))
}

fn Board.tiles_after(self, cut: Cut, index: Size) -> List<Tile> {
  var tiles = copy @tiles
  tiles[cut.host].rect = cut.rest
  tiles.push(Tile { window: index, rect: cut.part })
  tiles
}

// The host only shrinks, so only the new window can be out of order with another.
fn Board.allows(self, cut: Cut, index: Size) -> Bool {
  window = @windows[index]
  for at, tile in @tiles {
    (other, rect) = (@windows[tile.window], if at == cut.host { cut.rest } else { tile.rect })
    if not @may_stand(window, cut.part, other, rect) { return false }
    if not @may_stand(other, rect, window, cut.part) { return false }
  }

  not @is_wrapped
    or tilings.from_tiles(@tiles_after(cut, index), @windows, is_wrapped: true) is not none
}

// Returns the lengths that are worth trying for a cut's first part, from `least` to `most`. The
// order is easiest to keep at one extreme. Reading order may instead need the cut to line up with a
// neighbor's edge, so that a split can run along both.
fn Board.lengths(self, whole: Rect, axis: Axis, least: Int, most: Int) -> List<Int> {
  var lengths: List<Int> = [(least + most) / 2]
  if not @is_wrapped { return lengths + [least, most] }
  for tile in @tiles {
    length = tile.rect.start(axis) - whole.start(axis)
    if least <= length <= most and tile.rect.touches(whole) { lengths.push_unique(length) }
  }

  lengths
}

fn Board.find_cut_of(self, host: Size, axis: Axis, index: Size) -> Cut? {
  (window, whole) = (@windows[index], @tiles[host].rect)
  (needed, kept) = (window.minimum(axis), @windows[@tiles[host].window].minimum(axis))
  for length in @lengths(whole, axis, kept, whole.length(axis) - needed) {
    (rest, part) = whole.cut(axis, length)
    if @allows(Cut { host, rest, part }, index) { return Cut { host, rest, part } }
  }

  for length in @lengths(whole, axis, needed, whole.length(axis) - kept) {
    (part, rest) = whole.cut(axis, length)
    if @allows(Cut { host, rest, part }, index) { return Cut { host, rest, part } }
  }

  none
}

// Takes the cut with the most pixels to spare. Returns false if there's none.
fn Board.cut_in(edit self, index: Size) -> Bool {
  window = @windows[index]
  var best: Cut? = none, most_spare = -1
  for host, tile in @tiles {
    if not window.fits_in(tile.rect) { continue }
    for axis in Axis.all {
      spare = tile.rect.length(axis) - window.minimum(axis) - @windows[tile.window].minimum(axis)
      if spare <= most_spare { continue }
      best = @find_cut_of(host, axis, index) else continue
      most_spare = spare
    }
  }

  @tiles = @tiles_after(best else return false, index)
  true
}

// What came of one round of cutting. `choice` has the windows that were shown and those that were
// cut in, and `turns` has those that are still waiting for a search.
pub data Round { choice: Choice, turns: Turns, number: Int }

// Returns none if no `not_found` window fits by a cut.
fn cut_round(layout: Layout, is_wrapped: Bool, number: Int = 1) -> Round? {
  var board = Board { windows: layout.windows, tiles: layout.tiles(), is_wrapped }
  shown_count = board.tiles.size
  var turns = Turns.of_minimized(layout)
  while turns.current() is some(index) {
    place = layout.places[index]
    if place is not :minimized(:no_room) and board.cut_in(index) {
      turns.keep_first(1)
    } else if place is :minimized(:outranked) {
      break  // It hasn't had its search, so it can't be left out yet, and none may go ahead of it.
    } else {
      turns.leave_out_current()
    }
  }

  if board.tiles.size == shown_count { return none }
  scene = Scene(layout.area, layout.windows, board.tiles.map(tile => tile.window), is_wrapped)
  tiling =
    tilings.from_tiles(board.tiles, layout.windows, is_wrapped) else panic("each cut is a split")
  Round { choice: Choice { scene, tree: tilings.to_tree(scene, tiling) }, turns, number }
}

// Rounds after these only cut, to keep the time down.
const searching_rounds = 2

// Returns the splits that a round ends with. `search` has to give the waiting windows their turns
// and anneal the result, and is only called in the first rounds.
pub fn Round.tiling(self, search: fn(Choice, Turns) -> Tiling?) -> Tiling? {
  if @number <= searching_rounds { search(@choice, @turns) } else { @choice.tiling() }
}

// Cuts windows into a search's tiling until no cut is left. That can take several rounds, since
// each moves the other windows, which may make room for another cut. With `is_wrapped`, a cut has
// to give a wrapped layout.
//
// `lay_out` makes a layout from the windows that are ruled out and a tiling. `follow_up` is given a
// layout and the round that cut it. It returns the next tiling, and may change what's ruled out.
pub fn in_rounds(
  take tiling: Tiling?,
  edit ruled_out: List<Size>,
  is_wrapped: Bool,
  lay_out: fn([Size], Tiling?) -> Layout,
  follow_up: fn(Layout, Round, edit List<Size>) -> Tiling?,
) -> Layout {
  var number = 1
  loop {
    layout = lay_out(ruled_out, tiling)
    round = cut_round(layout, is_wrapped, number) else return layout
    tiling = follow_up(layout, round, edit ruled_out)
    number += 1
  }
}
