// The workshop's screen: its words, its canvas and its tools.
import browser
import icons { Icon }
import ./commentary
import ./easel
import ./journey
import ./rules/field { Height, highest, lowest }
import ./rules/grid { Direction }
import ./scene/bench_scene { BenchScene }
import ./scene/scene { Scene }
import ./sharing
import ./workshop { Tool }

pub view Bench() {
  <main class="bench">
    <section class="brief">
      <h2>"Workshop"</h2>
      <p class="verdict" role="status" class.works={sharing.can_share}>
        {commentary.describe_verdict(workshop.verdict)}
      </p>
    </section>
    <div class="showcase">
      <DraftCanvas/>
      <SharedLink/>
    </div>
    <section class="report">
      <p role="status">{workshop.status}</p>
    </section>
    <section class="toolbox">
      <Heights/>
      <Arrows/>
      <Tools/>
      <div>
        <button disabled={not workshop.can_undo} on.click={workshop.take_back()}>
          <Icon name={icons.undo_2}/>"Undo"
        </button>
        <button class="primary" disabled={workshop.verdict is none} on.click={journey.try_draft()}>
          <Icon name={icons.play}/>"Try it"
        </button>
        <button disabled={not sharing.can_share} on.click={sharing.share()}>
          <Icon name={icons.share_2}/>"Share"
        </button>
      </div>
    </section>
  </main>
}

view SharedLink() {
  <div class="shared" role="status">
    if sharing.shared is some(shared) {
      {shared.note}
      <input
        id="link"
        readonly
        aria-label="Link to share"
        value={shared.link}
        on.focus={document.element("input#link").select()}
      />
    }
  </div>
}

view DraftCanvas() {
  // The arrow keys do whatever a click here does.
  <div
    class="toy"
    role="presentation"
    on.click={workshop.choose(easel.spot_under(event, scene_at))}
  >
    <canvas
      role="img"
      class="clickable"
      aria-label={commentary.describe_board(workshop.draft.board(), workshop.draft.flag)}
      on.mount={await easel.keep_painting(element, scene_at)}
    ></canvas>
  </div>
}

fn scene_at(seconds: F64) -> Scene {
  :bench(BenchScene(workshop.draft, workshop.cursor, linking: workshop.linking, seconds: seconds))
}

live step = workshop.draft.step_at(workshop.cursor)

// A tool that can't be used here stays enabled, so that pressing it can say why.
view Heights() {
  <div role="group" aria-label="Height">
    <button aria-label="Lower" on.click={workshop.use_tool(:lower)}>
      <Icon name={icons.minus}/>
    </button>
    for height in lowest..=highest {
      <button
        aria-label="Height {height}"
        aria-pressed={@step?.height == height}
        on.click={workshop.use_tool(:height(Height(height)))}
      >
        "{height}"
      </button>
    }
    <button aria-label="Raise" on.click={workshop.use_tool(:raise)}>
      <Icon name={icons.plus}/>
    </button>
  </div>
}

view Arrows() {
  <div role="group" aria-label="Arrow">
    for direction in Direction.all {
      <button
        class="point-{direction.name}"
        aria-label="Point {direction.name}"
        aria-pressed={@step?.arrow == direction}
        on.click={workshop.use_tool(:arrow(direction))}
      >
        <Icon name={icons.chevrons_up}/>
      </button>
    }
    <button
      class="no-arrow"
      aria-pressed={@step is some(it) and it.arrow is none}
      on.click={workshop.use_tool(:arrow(none))}
    >
      "No arrow"
    </button>
  </div>
}

view Tools() {
  <div class="labeled">
    <ToolButton tool={:add_stone} icon={icons.circle_plus} label="Add"/>
    <ToolButton tool={:remove} icon={icons.trash_2} label="Remove"/>
    <ToolButton tool={:stairs} icon={icons.chart_no_axes_column_decreasing} label="Stairs"/>
    <ToolButton
      tool={:link}
      icon={icons.link}
      label="Link"
      aria-pressed={workshop.linking is not none}
    />
    <ToolButton tool={:unlink} icon={icons.unlink} label="Unlink"/>
    <ToolButton tool={:spring} icon={icons.tornado} label="Spring"/>
    <ToolButton tool={:flag} icon={icons.flag} label="Flag"/>
  </div>
}

view ToolButton(tool: Tool, icon: icons.Drawing, label: Str, ...button) {
  <button on.click={workshop.use_tool(tool)} ...><Icon name={icon}/>{label}</button>
}
