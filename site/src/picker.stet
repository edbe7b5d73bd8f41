// The dialog that lists the puzzles.
import icons { Icon }
import widgets/dialog
import ./journey
import ./overlay { Heading }
import ./progress
import ./rules/campaign
import ./rules/puzzle { Puzzle }
import ./rules/stage { Stage }
import ./scene/paint { paint_for, stone }

pub view Picker(on.close) {
  fn choose(id: Str) {
    journey.go_to(id)
    on.close()
  }

  <dialog.Dialog class="picker" aria-label="Puzzles" on.close={on.close()}>
    <Heading
      title="Puzzles"
      note="{journey.flag_count} of {campaign.stages.size} flags reached"
      on.close={on.close()}
    />
    for chapter in campaign.chapters key chapter.title {
      <h3>{chapter.title}</h3>
      <div class="tiles">
        for stage in chapter.stages key stage.id {
          <Tile stage={stage} on.click={choose(stage.id)}/>
        }
      </div>
    }
    <h3>"Freshly grown"</h3>
    <div class="row">
      <button on.click={choose(journey.todays_id())}>
        <Icon name={icons.calendar_days}/>"Today's field"
      </button>
      <button on.click={choose(journey.any_wild_id())}>
        <Icon name={icons.dices}/>"A wild field"
      </button>
    </div>
    <h3>"Your own"</h3>
    <button
      on.click={
        journey.go_to_workshop()
        on.close()
      }
    >
      <Icon name={icons.hammer}/>"Workshop"
    </button>
  </dialog.Dialog>
}

view Tile(stage: Stage, on.click) {
  live is_open = journey.is_open(stage.id)

  <button class="plain tile" aria-current={@is_open} autofocus={@is_open} on.click={on.click()}>
    <Thumbnail puzzle={stage.puzzle}/>
    <strong>{stage.title}</strong>
    <Medals stage={stage}/>
  </button>
}

pub view Medals(stage: Stage) {
  <span class="medals">
    <Medal icon={icons.flag} name="Flag" is_earned={progress.shows_flag(stage.id)}/>
    if stage.has_endless_walk {
      <Medal
        icon={icons.infinity}
        name="Endless walk"
        is_earned={progress.shows_endless_walk(stage.id)}
      />
    }
  </span>
}

view Medal(icon: icons.Drawing, name: Str, is_earned: Bool) {
  live label = if is_earned { "{name} found" } else { "{name} still to find" }

  <span class="medal" class.earned={is_earned} role="img" aria-label={@label} data-tip={@label}>
    <Icon name={icon}/>
  </span>
}

// A dot for each step, which is larger the higher it is.
view Thumbnail(puzzle: Puzzle) {
  live steps = puzzle.start.field.steps
  live left = F64(@steps.keys().map(spot => spot.column).max() else 0) / 2.0 - 3.25
  live top = F64(@steps.keys().map(spot => spot.row).max() else 0) / 2.0 - 2.5

  <svg class="thumbnail" viewBox="{@left} {@top} 6.5 5" aria-hidden="true">
    for spot, step in @steps {
      paint = step.color.map(color => paint_for(color)) else stone
      <circle
        cx={spot.column}
        cy={spot.row}
        r={0.22 + 0.04 * F64(step.height)}
        fill="hsl({paint.hue} {paint.saturation}% {paint.lightness}%)"
      />
    }
  </svg>
}
