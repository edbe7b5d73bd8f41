// The words and the buttons beside the toy.
import icons { Icon }
import ./journey
import ./picker { Medals }
import ./play
import ./rules/campaign
import ./rules/grid { Direction }

pub view Brief() {
  <section class="brief">
    <p class="kicker">
      if journey.position is some(index) {
        <span>"Puzzle {index + 1} of {campaign.stages.size}"</span>
      } else if play.is_trial {
        <span>"Trying it"</span>
      } else if play.stage.origin == :handmade {
        <span>"Handmade"</span>
      } else {
        <span>"Freshly grown"</span>
      }
      if not play.is_trial {
        <Medals stage={play.stage}/>
        <button class="small" on.click={journey.edit_a_copy()}>
          <Icon name={icons.hammer}/>"Edit a copy"
        </button>
      } else if not play.is_won {
        <button class="small" on.click={journey.go_to_workshop()}>
          <Icon name={icons.hammer}/>"Back to the workshop"
        </button>
      }
    </p>
    <h2>{play.stage.title}</h2>
    <p class="tip">{play.stage.tip}</p>
  </section>
}

pub view Report() {
  <section class="report" class.cheering={play.is_won or play.is_endless}>
    if play.is_won {
      <h3><Icon name={icons.flag}/>"You reached the flag!"</h3>
    } else {
      <Nudges left={play.game.nudges_left()} total={play.stage.puzzle.nudges}/>
    }
    <p role="status">{play.status}</p>
  </section>
}

view Nudges(left: Int, total: Int) {
  <h3>
    "{left.with_noun("nudge", "nudges")} left"
    <span class="pips" aria-hidden="true">
      for index in 0..total { <i class.spent={index >= left}></i> }
    </span>
  </h3>
}

pub view Controls() {
  <section class="controls">
    if play.is_won {
      <button class="primary onward" autofocus on.click={journey.go_on()}>
        if play.is_trial {
          <Icon name={icons.hammer}/>"Back to the workshop"
        } else {
          <Icon name={icons.arrow_right}/>"Next puzzle"
        }
      </button>
    } else {
      <Pad/>
    }
    <div class="game-buttons">
      <button disabled={play.game.walks.is_empty()} on.click={play.undo()}>
        <Icon name={icons.undo_2}/>"Undo"
      </button>
      <button disabled={play.game.walks.is_empty()} on.click={play.start_over()}>
        <Icon name={icons.rotate_ccw}/>"Start over"
      </button>
      <button disabled={play.is_walking or play.is_won} on.click={play.ask_for_hint()}>
        <Icon name={icons.lightbulb}/>"Hint"
      </button>
      <button disabled={not play.is_walking} on.click={play.finish_walk()}>
        <Icon name={icons.fast_forward}/>"Skip"
      </button>
    </div>
  </section>
}

// A button that can't be used stays enabled, so that pressing it can say why.
view Pad() {
  <div class="pad" role="group" aria-label="Nudge">
    for direction in Direction.all {
      <button
        class="icon pad-{direction.name}"
        class.primary={play.choices.has(direction)}
        aria-label="Nudge {direction.name}"
        on.click={play.nudge(direction)}
      >
        <Icon name={icons.arrow_up}/>
      </button>
    }
  </div>
}
