// Searches through the nudges that are left, for hints and for judging puzzles.
import ./grid { Direction, Spot }
import ./walk { Board, Walk, walk_from }

// The walk that a nudge sets off. It's none if the spring can't go that way, or is at the flag,
// since no nudge follows a win.
fn nudged_walk(board: Board, direction: Direction, flag: Spot) -> Walk? {
  claim (result is none) == (board.spring == flag or not board.facing(direction).can_step())
  claim if result is some(walk) { identical(walk, walk_from(board.facing(direction), flag)) }

  start = board.facing(direction)
  if start.spring != flag and start.can_step() { walk_from(start, flag) } else { none }
}

// Whether some way of spending at most `nudges` ends on the flag.
pub spec fn can_win(board: Board, flag: Spot, nudges: Int) -> Bool {
  if board.spring == flag { return true }
  nudges > 0 and any direction: Direction {
    nudged_walk(board, direction, flag) is some(walk) and can_win(walk.last(), flag, nudges - 1)
  }
}

// Whether this nudge can be taken, and leaves the flag within reach of the rest.
pub spec fn leads_to_win(board: Board, direction: Direction, flag: Spot, nudges: Int) -> Bool {
  nudges > 0
    and nudged_walk(board, direction, flag) is some(walk)
    and can_win(walk.last(), flag, nudges - 1)
}

// A nudge after which the flag can still be reached, or none if there's no such nudge.
pub fn winning_nudge(board: Board, flag: Spot, nudges: Int) -> Direction? {
  claim if result is some(direction) { leads_to_win(board, direction, flag, nudges) }
  claim if result is none and board.spring != flag { not can_win(board, flag, nudges) }

  if nudges <= 0 { return none }
  for direction in Direction.all {
    walk = nudged_walk(board, direction, flag) else continue
    end = walk.last()
    if end.spring == flag or winning_nudge(end, flag, nudges - 1) is not none { return direction }
  }

  none
}

// Whether some way of spending at most `nudges` sets off an endless walk.
pub spec fn hides_endless_walk(board: Board, flag: Spot, nudges: Int) -> Bool {
  nudges > 0 and any direction: Direction {
    nudged_walk(board, direction, flag) is some(walk)
      and (walk.ending == :endless or hides_endless_walk(walk.last(), flag, nudges - 1))
  }
}

pub fn can_walk_endlessly(board: Board, flag: Spot, nudges: Int) -> Bool {
  claim result == hides_endless_walk(board, flag, nudges)

  if nudges <= 0 { return false }
  for direction in Direction.all {
    walk = nudged_walk(board, direction, flag) else continue
    if walk.ending == :endless or can_walk_endlessly(walk.last(), flag, nudges - 1) { return true }
  }

  false
}

// How many different sequences of at most `nudges` end on the flag.
pub spec fn ways_to_win(board: Board, flag: Spot, nudges: Int) -> Int {
  claim result >= 0 and (result > 0) == can_win(board, flag, nudges)

  if board.spring == flag { return 1 }
  if nudges <= 0 { return 0 }
  Direction.all.sum(direction => {
    if nudged_walk(board, direction, flag) is some(walk) {
      ways_to_win(walk.last(), flag, nudges - 1)
    } else {
      0
    }
  })
}

// The fewest nudges that win, how many sequences of that many do, and the fewest that set off an
// endless walk. Whatever the nudges can't do is given one more than there are.
pub data Survey { to_win: Int, ways: Int, to_endless: Int }

// This takes each walk just once, since the workshop waits for it after every edit.
pub fn survey(board: Board, flag: Spot, nudges: Int) -> Survey {
  require nudges >= 0
  claim 0 <= result.to_win <= nudges + 1 and 0 <= result.to_endless <= nudges + 1
  claim every n in 0..=nudges { can_win(board, flag, n) == (n >= result.to_win) }
  claim result.ways == ways_to_win(board, flag, min(result.to_win, nudges))
  claim every n in 0..=nudges {
    hides_endless_walk(board, flag, n) == (n >= result.to_endless)
  }

  var found = Survey { to_win: nudges + 1, ways: 0, to_endless: nudges + 1 }
  if board.spring == flag { return Survey { ..found, to_win: 0, ways: 1 } }
  if nudges == 0 { return found }
  for tried, direction in Direction.all {
    invariant 1 <= found.to_win <= nudges + 1 and 1 <= found.to_endless <= nudges + 1
    invariant every n in 0..=nudges {
      (n >= found.to_win) == (ways_among(board, flag, n, tried) > 0)
    }

    invariant found.ways == ways_among(board, flag, min(found.to_win, nudges), tried)
    invariant every n in 0..=nudges {
      (n >= found.to_endless) == is_endless_among(board, flag, n, tried)
    }

    walk = nudged_walk(board, direction, flag) else continue
    rest = survey(walk.last(), flag, nudges - 1)
    if rest.to_win + 1 < found.to_win {
      found = Survey { ..found, to_win: rest.to_win + 1, ways: 0 }
    }

    if rest.to_win + 1 == found.to_win { found.ways += rest.ways }
    to_endless = if walk.ending == :endless { 1 } else { rest.to_endless + 1 }
    found.to_endless = min(found.to_endless, to_endless)
  }

  prove every n in 0..=nudges { ways_among(board, flag, n, 4) == ways_to_win(board, flag, n) } by {
    all_four_are_every_way(board, flag, n)
  }

  found
}

// These two count only the sequences that begin with one of the first `tried` directions.
spec fn ways_among(board: Board, flag: Spot, nudges: Int, tried: Int) -> Int {
  claim result >= 0

  if nudges <= 0 or tried <= 0 or tried > 4 { return 0 }
  earlier = ways_among(board, flag, nudges, tried - 1)
  walk = nudged_walk(board, Direction.all[tried - 1], flag) else return earlier
  earlier + ways_to_win(walk.last(), flag, nudges - 1)
}

proof fn all_four_are_every_way(board: Board, flag: Spot, nudges: Int) {
  require board.spring != flag
  claim ways_among(board, flag, nudges, 4) == ways_to_win(board, flag, nudges)
}

spec fn is_endless_among(board: Board, flag: Spot, nudges: Int, tried: Int) -> Bool {
  if nudges <= 0 or tried <= 0 or tried > 4 { return false }
  is_endless_among(board, flag, nudges, tried - 1)
    or (nudged_walk(board, Direction.all[tried - 1], flag) is some(walk)
      and (walk.ending == :endless or hides_endless_walk(walk.last(), flag, nudges - 1)))
}
