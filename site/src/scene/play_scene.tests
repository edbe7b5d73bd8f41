import ../rules/field { Color }
import ../rules/game { Game }
import ../rules/samples { at, campaign_ids, field_of, game_after, puzzle_of, solution_of }
import ../rules/walk { Board }
import ./camera { floor_at, top_of }
import ./canvas { Canvas, Picture }
import ./frame { Frame }
import ./motion { Stride }
import ./paint { paint_for }

fn frame_of(take scene: PlayScene) -> Frame { Frame(:play(scene)) }

pub fn standing(board: Board, flag: Spot) -> PlayScene {
  PlayScene { pieces: Pieces { stride: Stride.standing(board), flag } }
}

pub fn at_rest(game: Game) -> PlayScene {
  PlayScene { ..standing(game.board(), game.puzzle.flag), choices: game.choices() }
}

// A puzzle as it begins, and after each nudge of its solution.
pub fn games_of(id: Str) -> List<Game> {
  (arrows, _) = solution_of(id)
  List.filled_by(arrows.size + 1, made => game_after(id, arrows[..made]))
}

test "each puzzle is drawn truly, all the way to its flag" {
  for game in games_of(each(campaign_ids)) { frame_of(at_rest(game)).expect_truth() }
}

test "a wild field is drawn truly, wherever the spring has got to" (
  number: u16,
  nudges: List<Direction>,
) {
  set_time_limit(5m)
  var game = Game(puzzle_of("wild-{number}"))
  for direction in nudges { _ = game.nudge(direction) }
  frame_of(at_rest(game)).expect_truth()
}

test "the flag can be seen when a nudge button is in front of its cloth" {
  frame_of(at_rest(Game(puzzle_of(each("wild-639", "wild-949"))))).expect_truth()
}

// The spring and the flag used to clip the number, and hide the arrow, of a 1 just behind a 6.
test "a step in the middle of the tallest ones can be read, whichever has the spring or the flag" {
  set_time_limit(5m)
  (low, arrow) = (each(1, 2, 5), each("", "^", ">", "v", "<"))
  (wall, pit) = ("6{each("", "^", ">")}", "{low}{arrow}")
  text = "{wall} {wall} {wall}\n{wall} {pit} {wall}\n{wall} {wall} {wall}"
  field = field_of(text)
  (spots, gap) = (field.steps.keys(), each(1, 3))
  for index, spring in spots {
    board = Board { field, spring, heading: :right }
    choices = Direction.all.filter(way => board.facing(way).can_step())
    flag = spots[(index + gap) % spots.size]
    frame_of(PlayScene { ..standing(board, flag), choices }).expect_truth()
  }
}

test "pointing at a piston lights it and its partner, and strings beads between them" {
  game = Game(puzzle_of(each("one-good-push", "the-long-way-round", "the-last-stair")))
  for spot, step in game.board().field.steps {
    frame = frame_of(PlayScene { ..at_rest(game), inspected: spot })
    pair = frame.spots().filter(
      other => step.color is not none and game.board().field.steps[other].color == step.color
    )
    expect (spot, frame.ringed_in("white")) == (spot, pair)
    bead = paint_for(step.color else continue).css(lighter: 16.0)
    partner = pair.first_where(other => other != spot) else panic("a piston has a partner")
    expect frame.color_at(frame.top(partner).raised(0.26)) == bead
  }
}

// The first puzzle's walk, in which the second step is from red at 6 onto blue at 5.
fn first_walk_at(step: Int, beat: F64) -> Frame {
  game = game_after("one-good-push", ">")
  boards = game.walks[0].boards
  stride = Stride { before: boards[step], after: boards[step + 1], beat }
  frame_of(PlayScene { pieces: Pieces { stride, flag: game.puzzle.flag } })
}

test "as the spring lands on a piston, that pair lights up and no other" {
  expect first_walk_at(1, 0.2).ringed_in("rgb(255 255 255").is_empty()
  expect first_walk_at(1, 0.65).ringed_in("rgb(255 255 255") == [at(1, 3), at(2, 3)]
}

fn Frame.number_on(self, spot: Spot) -> Text? {
  middle = @camera.project(@top(spot))
  @picture.legible_labels().first_where(label => label.middle == middle)?.text
}

test "a partner's number changes as it moves" {
  (red, blue) = (at(1, 2), at(1, 3))
  expect first_walk_at(0, 1.0).number_on(red) == "6"
  expect first_walk_at(0, 1.79).number_on(red) == "1"
  expect first_walk_at(1, 0.1).number_on(blue) == "2"
  expect first_walk_at(1, 0.95).number_on(blue) == "3"
}

test "in one step the spring leaves its piston, and piles up on the next" {
  (from, to) = (at(2, 2), at(2, 3))
  (early, late) = (first_walk_at(1, 0.01), first_walk_at(1, 0.99))
  expect early.has_coils(top_of(from, 6.0)) and not early.has_coils(top_of(to, 5.0))
  expect late.has_coils(top_of(to, 4.0)) and not late.has_coils(top_of(from, 6.0))
}

fn cheering(game: Game, seconds: F64) -> Frame {
  walk = game.walks.last() else panic("there has been no walk")
  frame_of(PlayScene { ..at_rest(game), celebration: Celebration { walk, seconds } })
}

fn is_rainbow(color: Str) -> Bool { color.contains(" 100% 68% ") }

test "an endless walk has a sign over the middle of its lap, which fades away" {
  game = game_after("perpetual-motion", "v")
  expect game.walks[0].ending == :endless

  // The lap goes round columns 1 to 3 of rows 2 and 3, whose three pairs average 3.5.
  ends = [at(2, 1), at(3, 3)].map(spot => top_of(spot, 3.5))
  middle = ends[0].toward(ends[1], 0.5).raised(0.9)
  sign = [-0.75, 0.0, 0.75].map(reach => middle.moved(reach, -0.23 * reach))
  (early, late) = (cheering(game, 2.0), cheering(game, 3.9))
  expect sign.all(place => is_rainbow(early.color_at(place)))
  expect not sign.any(place => is_rainbow(late.color_at(place)))
}

test "a flag is cheered with confetti, which fades away" {
  game = game_after("one-good-push", ">")
  spring = top_of(game.puzzle.flag, 5.0)
  air = List.filled_by(
    900,
    i => spring.moved(0.07 * F64(i % 30 - 15), 0.0).raised(0.05 * F64(i / 30)),
  )
  (early, late) = (cheering(game, 0.5), cheering(game, 3.9))
  expect air.any(place => is_rainbow(early.color_at(place)))
  expect not air.any(place => is_rainbow(late.color_at(place)))
}

test "a pipe of their color joins the two pistons of each pair" {
  field = field_of("1r 2b 3g\n3 5b 4g\n2 1 6r")
  camera = Camera.framing(field.steps.keys(), 900.0, 700.0)
  var picture = Picture()
  with Canvas = edit picture { draw_base(Brush { camera }, field, field.steps.keys()) }
  for spot, step in field.steps {
    seen = picture.color_at(camera.project(floor_at(spot)))
    pipes = Color.all.filter(color => seen == paint_for(color).css(opacity: 0.62))
    expect (spot, pipes) == (spot, Color.all.filter(color => color == step.color))
  }
}
