// Three proofs about endless walks. None of this is built into the page.
//
// The first is that every walk is stopped. A field only has so many boards, and each step uses one
// up. The second is that a walk which is called endless really would go on for ever. The
// third is that its lap is the shortest way back to its last board.
import ./field { Field }
import ./grid { Spot }
import ./walk { Board, Walk, walk_from }

// The two boards are on the same steps, though their pistons may be at different heights.
pub spec fn same_layout(a: Board, b: Board) -> Bool {
  (every spot: Spot { a.field.steps.has(spot) == b.field.steps.has(spot) })
    and every spot, step in a.field.steps {
      step.color == b.field.steps[spot].color and step.arrow == b.field.steps[spot].arrow
    }
}

// There are four headings, and each spot has one of six heights, with or without the spring.
spec fn board_count(spots: [Spot]) -> Int {
  if spots.is_empty() { 4 } else { 12 * board_count(spots[1..]) }
}

spec fn digit(board: Board, spot: Spot) -> Int {
  step = board.field.steps.get(spot) else return 0
  step.height - 1 + (if board.spring == spot { 6 } else { 0 })
}

spec fn serial_number(board: Board, spots: [Spot]) -> Int {
  claim 0 <= result < board_count(spots)

  if spots.is_empty() { return Int(board.heading) }
  12 * serial_number(board, spots[1..]) + digit(board, spots[0])
}

proof fn same_number_has_same_digits(a: Board, b: Board, spots: [Spot]) {
  claim if serial_number(a, spots) == serial_number(b, spots) {
    a.heading == b.heading and every spot in spots { digit(a, spot) == digit(b, spot) }
  }

  if not spots.is_empty() { same_number_has_same_digits(a, b, spots[1..]) }
}

proof fn same_number_is_same_board(a: Board, b: Board, start: Board) {
  require same_layout(a, start), same_layout(b, start)

  spec spots = start.field.steps.keys()
  claim if serial_number(a, spots) == serial_number(b, spots) { a == b }

  same_number_has_same_digits(a, b, spots)
}

spec fn is_unused(number: Int, passed: [Board], spots: [Spot]) -> Bool {
  every board in passed { serial_number(board, spots) != number }
}

pub spec fn boards_left(start: Board, passed: [Board]) -> Int {
  spots = start.field.steps.keys()
  range_list(0, board_count(spots)).count(number => is_unused(number, passed, spots))
}

pub proof fn a_new_board_leaves_fewer(start: Board, passed: [Board], board: Board) {
  require same_layout(board, start), every other in passed { same_layout(other, start) }
  require not passed.has(board)
  claim 0 <= boards_left(start, passed + [board]) < boards_left(start, passed)

  spots = start.field.steps.keys()
  prove every other in passed { serial_number(other, spots) != serial_number(board, spots) } by {
    same_number_is_same_board(other, board, start)
  }

  count_differs_at(
    range_list(0, board_count(spots)),
    serial_number(board, spots),
    number => is_unused(number, passed, spots),
    number => is_unused(number, passed + [board], spots),
  )
}

// A board that comes back really would come back for ever, since equal boards lead to equal boards.
pub proof fn history_repeats(earlier: Board, later: Board) {
  require earlier == later
  claim earlier.next() == later.next()

  prove every spot: Spot {
    identical(earlier.field.steps.get(spot), later.field.steps.get(spot))
  }

  if earlier.can_step() {
    proof equal_fields_press_alike(earlier.field, later.field, earlier.ahead())
  }
}

proof fn equal_fields_press_alike(a: Field, b: Field, spot: Spot) {
  require every at: Spot { identical(a.steps.get(at), b.steps.get(at)) }
  require a.steps.has(spot), b.steps.has(spot)
  claim a.pressed(spot) == b.pressed(spot)

  (x, y) = (a.pressed(spot).steps, b.pressed(spot).steps)
  prove every at: Spot { identical(x.get(at), y.get(at)) }
}

// The board after this many more steps, or none if the spring would have stopped.
spec fn after_steps(board: Board, count: Int) -> Board? {
  if count <= 0 { return board }
  (try after_steps(board, count - 1)).next()
}

// An endless walk's last board would come back after one lap, and no sooner.
pub proof fn lap_is_shortest_way_back(start: Board, flag: Spot) {
  require walk_from(start, flag).ending == :endless

  spec walk = walk_from(start, flag)
  spec lap = walk.lap().size
  claim lap > 0 and after_steps(walk.last(), lap) == walk.last()
  claim every count in 1..lap { after_steps(walk.last(), count) != walk.last() }

  first = walk.step_count() - lap
  prove every count in 0..=lap {
    after_steps(walk.last(), count) == walk.boards[first + count]
  } by {
    retraces(walk.boards, first, walk.last(), count)
  }

  // The walk would have been stopped at any earlier repeat.
  prove every count in 1..lap { after_steps(walk.last(), count) != walk.last() } by {
    prove not walk.boards[..first + count].has(walk.boards[first + count])
    prove walk.boards[first] != walk.boards[first + count]
    if after_steps(walk.last(), count) is some(board) {
      equality_carries(walk.boards[first], walk.last(), board, walk.boards[first + count])
    }
  }
}

proof fn equality_carries(a: Board, b: Board, c: Board, d: Board) {
  claim if a == b and c == b and c == d { a == d }
}

// From a board that equals an earlier one, the spring takes the steps that it took then.
proof fn retraces(boards: [Board], first: Int, again: Board, count: Int) {
  require 0 <= first <= first + count < boards.size, boards[first] == again
  require every i in 0..boards.size - 1 { identical(boards[i].next(), some(boards[i + 1])) }
  claim after_steps(again, count) == boards[first + count]

  if count > 0 {
    retraces(boards, first, again, count - 1)
    if after_steps(again, count - 1) is some(board) {
      history_repeats(boards[first + count - 1], board)
    }
  }
}
