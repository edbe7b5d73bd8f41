// How the spring walks once it has been nudged, and what stops it.
import ./endless
import ./field { Field, Height, Step }
import ./grid { Direction, Spot }

// Everything that decides what the spring does next.
pub data Board { field: Field, spring: Spot, heading: Direction } where field.steps.has(spring)

// The claims of the walk, the game and the solver are worded with these small helpers. So each has
// a claim of its own, or a slip in one would change what those mean.
pub fn Board.underfoot(self) -> Step {
  claim @field.steps.get(@spring) == result

  @field.steps[@spring]
}

pub fn Board.height(self) -> Height {
  claim result == @field.steps[@spring].height

  @underfoot().height
}

pub fn Board.facing(self, heading: Direction) -> Board {
  claim result.heading == heading and result.spring == @spring and identical(result.field, @field)

  Board { ..copy self, heading }
}

pub fn Board.ahead(self) -> Spot {
  claim result.column - @spring.column == @heading.columns
  claim result.row - @spring.row == @heading.rows

  @spring.toward(@heading)
}

pub fn Board.can_step(self) -> Bool {
  spec target = @spring.toward(@heading)
  spec steps = @field.steps
  claim result == (steps.has(target) and steps[@spring].height - steps[target].height == 1)

  @field.steps.get(@ahead()) is some(step) and step.height == @height() - 1
}

// The board one step later, or none if the spring can't go on.
pub fn Board.next(self) -> Board? {
  spec target = @spring.toward(@heading)
  spec steps = @field.steps
  claim (result is not none)
    == (steps.has(target) and steps[@spring].height - steps[target].height == 1)
  claim if result is some(after) {
    after.spring == target
      and identical(after.field, @field.pressed(target))
      and after.heading == (steps[target].arrow else @heading)
  }

  // The spring never ends a step any higher, unless a piston has thrown it up from the floor.
  claim if result is some(after) { after.height() < @height() or steps[target].would_rebound() }

  if not @can_step() { return none }
  spring = @ahead()
  Board { field: @field.pressed(spring), spring, heading: @field.steps[spring].arrow else @heading }
}

pub type Ending = at_rest | at_flag | endless

// The first board is the one that the walk began on, and each step adds another.
pub data Walk { boards: List<Board>, ending: Ending } where not boards.is_empty()

pub fn Walk.step_count(self) -> Int {
  claim result == @boards[1..].size

  @boards.size - 1
}

pub fn Walk.direction(self) -> Direction {
  claim @boards.first()?.heading == result

  @boards[0].heading
}

pub fn Walk.last(self) -> Board {
  claim identical(@boards.last(), some(result))

  @boards[@boards.size - 1]
}

// The spots that an endless walk would go round for ever. It's empty for any other walk.
pub fn Walk.lap(self) -> List<Spot> {
  // It has a spot for each step since the last board first appeared.
  spec lead_in = @step_count() - result.size
  claim lead_in >= 0 and @boards[lead_in] == @last()
  claim every i in 0..lead_in { @boards[i] != @last() }

  first = @boards.find(@last()) else panic("a walk has its own last board")
  @boards[first..@step_count()].map(board => board.spring)
}

pub fn walk_from(start: Board, flag: Spot) -> Walk {
  spec boards = result.boards
  spec last = boards.size - 1
  claim terminates
  claim identical(boards[0], start)
  claim every i in 0..last { identical(boards[i].next(), some(boards[i + 1])) }

  // The walk stops for the reason that it gives.
  claim (result.ending == :at_flag) == (boards[last].spring == flag)
  claim (result.ending == :endless) == boards[..last].has(boards[last])
  claim if result.ending == :at_rest { not boards[last].can_step() }

  // It never runs past the flag, or past a board that it has seen before.
  claim every i in 0..last { boards[i].spring != flag and not boards[..i].has(boards[i]) }

  var passed = List<Board>(), board = start
  loop {
    invariant endless.same_layout(board, start)
    invariant every i in 0..passed.size {
      identical(passed[i].next(), some(passed.get(i + 1) else board))
    }

    invariant every i in 0..passed.size {
      passed[i].spring != flag and not passed[..i].has(passed[i])
    }

    decreases endless.boards_left(start, passed)

    if board.spring == flag { return Walk { boards: passed + [board], ending: :at_flag } }
    if passed.has(board) { return Walk { boards: passed + [board], ending: :endless } }
    next = board.next() else return Walk { boards: passed + [board], ending: :at_rest }
    proof endless.a_new_board_leaves_fewer(start, passed, board)
    passed.push(board)
    board = next
  }
}
