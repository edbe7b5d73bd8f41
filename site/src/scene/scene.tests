// A player reads the rules from the canvas, so these tests read it back.
import ../rules/campaign { directions, solutions, stages }
import ../rules/catalog
import ../rules/game { Game }
import ../rules/notation { read_field }
import ../rules/walk { Board }
import ./camera { Camera, Place }
import ./canvas { Canvas, Picture, distance }

// A scene, and the picture that it paints.
data Frame { scene: Scene, camera: Camera, picture: Picture }

fn paint(take scene: Scene) -> Frame {
  camera = Camera.framing(scene.stride.before.field, 900.0, 700.0)
  var picture = Picture()
  with Canvas = edit picture { scene.draw(Brush { camera }) }
  Frame { scene, camera, picture }
}

fn standing(board: Board, flag: Spot) -> Scene {
  stride = Stride.standing(board)
  Scene { stride, flag, choices: [], inspected: none, celebration: none, seconds: 0.0 }
}

fn at_rest(game: Game) -> Scene {
  Scene { ..standing(game.board(), game.puzzle.flag), choices: game.choices() }
}

// A puzzle as it begins, and after each nudge of its solution.
fn games_of(index: Int) -> List<Game> {
  var game = Game(stages[index].puzzle)
  var games: List<Game> = [game]
  for direction in directions(solutions[index].0) {
    expect game.nudge(direction)
    games.push(game)
  }

  games
}

fn Frame.board(self) -> Board { @scene.stride.before }

fn Frame.top(self, spot: Spot) -> Place { top_of(spot, F64(@board().field.steps[spot].height)) }

// Expects that a player who looks at the frame learns the truth about its board.
fn Frame.expect_truth(self) { @expect_numbers() }

// The spring's own step has its number on top of the spring.
fn Frame.expect_numbers(self) {
  labels = @picture.legible_labels()
  for spot, step in @board().field.steps {
    middle = @camera.project(@top(spot).raised(if spot == @board().spring { 0.42 } else { 0.0 }))
    here = labels.filter(label => distance(label.middle, middle) < 1.0)
    expect (spot, here.map(label => label.text)) == (spot, ["{step.height}"])
  }

  expect labels.size == @board().field.steps.size
}

test "each puzzle is drawn truly, all the way to its flag" {
  for game in games_of(each(0..stages.size)) { paint(at_rest(game)).expect_truth() }
}

test "a wild field is drawn truly, wherever the spring has got to" (
  number: u16,
  nudges: List<Direction>,
) {
  set_time_limit(2m)
  var game = Game((catalog.find("wild-{number}") else panic("that opens nothing")).puzzle)
  for direction in nudges { _ = game.nudge(direction) }
  paint(at_rest(game)).expect_truth()
}

// The spring and the flag's ring used to clip the number on a step at 1 that was just behind a 6.
test "a step in the middle of the tallest ones can be read, whichever has the spring or the flag" {
  set_time_limit(2m)
  (low, arrow) = (each(1, 2, 5), each("", "^", ">", "v", "<"))
  (wall, pit) = ("6{each("", "^", ">")}", "{low}{arrow}")
  text = "{wall} {wall} {wall}\n{wall} {pit} {wall}\n{wall} {wall} {wall}"
  field = read_field(text) else panic("that isn't a field")
  (spots, gap) = (field.steps.keys(), each(1, 3))
  for index, spring in spots {
    board = Board { field, spring, heading: :right }
    choices = Direction.all.filter(way => board.facing(way).can_step())
    flag = spots[(index + gap) % spots.size]
    paint(Scene { ..standing(board, flag), choices }).expect_truth()
  }
}
