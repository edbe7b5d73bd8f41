import ../rules/samples { puzzle_of }
import ../rules/walk { walk_from }

// This walk has sixteen steps, and six of them are rebounds.
fn long_walk() -> Walk {
  puzzle = puzzle_of("the-long-way-round")
  walk_from(puzzle.start.facing(:right), puzzle.flag)
}

test "every pair adds up to seven in every frame, and no step jumps" {
  var playback = Playback(long_walk())
  while not playback.is_over() {
    earlier = playback.stride()
    playback.advance(0.004)
    stride = playback.stride()
    for spot, _ in stride.before.field.steps {
      expect stride.height_at(spot).is_near(earlier.height_at(spot), 0.4)
      partner = stride.before.field.partner_of(spot) else continue
      expect (stride.height_at(spot) + stride.height_at(partner)).is_near(7.0, 0.000001)
    }
  }
}

test "a piston goes down when the spring lands on it, even if it's about to rebound" {
  boards = long_walk().boards
  index = each(0..16)
  stride = Stride { before: boards[index], after: boards[index + 1] }
  spot = stride.after.spring
  expect Stride { ..stride, beat: landing_beat }.height_at(spot) == stride.height_at(spot)
  expect Stride { ..stride, beat: 0.9 }.height_at(spot) < stride.height_at(spot)
}

test "a long pause between frames ends on the last board" {
  var playback = Playback(long_walk())
  playback.advance(1000.0)
  expect playback.is_over() and playback.stride() == Stride.standing(long_walk().last())
}

test "each landing and each rebound is heard once, at any frame rate" {
  puzzle = puzzle_of("one-good-push")
  var playback = Playback(walk_from(puzzle.start, puzzle.flag)), cues = List<Cue>()
  seconds = each(0.007, 0.25, 3.0)
  while not playback.is_over() { cues.append(playback.advance(seconds)) }
  expect cues
    == [:landing(1), :rebound, :landing(5), :landing(3), :landing(1), :rebound, :landing(5)]
}
