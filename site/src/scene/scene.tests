// A player reads the rules from the canvas, so these tests read it back.
import ../rules/campaign { directions, solutions, stages }
import ../rules/game { Game }
import ../rules/walk { Board }
import ./camera { Camera, Place }
import ./canvas { Canvas, Picture, distance }

// A scene, and the picture that it paints.
data Frame { scene: Scene, camera: Camera, picture: Picture }

fn paint(take scene: Scene) -> Frame {
  camera = Camera.framing(scene.stride.before.field, 900.0, 700.0)
  var picture = Picture()
  with Canvas = edit picture { scene.draw(Brush { camera }) }
  Frame { scene, camera, picture }
}

fn at_rest(game: Game) -> Scene {
  Scene {
    stride: Stride.standing(game.board()),
    flag: game.puzzle.flag,
    choices: game.choices(),
    inspected: none,
    celebration: none,
    seconds: 0.0,
  }
}

// A puzzle as it begins, and after each nudge of its solution.
fn games_of(index: Int) -> List<Game> {
  var game = Game(stages[index].puzzle)
  var games: List<Game> = [game]
  for direction in directions(solutions[index].0) {
    expect game.nudge(direction)
    games.push(game)
  }

  games
}

fn Frame.board(self) -> Board { @scene.stride.before }

fn Frame.top(self, spot: Spot) -> Place { top_of(spot, F64(@board().field.steps[spot].height)) }

// Expects that a player who looks at the frame learns the truth about its board.
fn Frame.expect_truth(self) { @expect_numbers() }

// The spring's own step has its number on top of the spring.
fn Frame.expect_numbers(self) {
  labels = @picture.legible_labels()
  for spot, step in @board().field.steps {
    middle = @camera.project(@top(spot).raised(if spot == @board().spring { 0.42 } else { 0.0 }))
    here = labels.filter(label => distance(label.middle, middle) < 1.0)
    expect (spot, here.map(label => label.text)) == (spot, ["{step.height}"])
  }

  expect labels.size == @board().field.steps.size
}

test "each puzzle is drawn truly, all the way to its flag" {
  for game in games_of(each(0..stages.size)) { paint(at_rest(game)).expect_truth() }
}
