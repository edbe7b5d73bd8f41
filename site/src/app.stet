import icons { Icon }
import widgets/dialog
import widgets/tooltips
import ./bench { Bench }
import ./commands
import ./help { Help }
import ./journey
import ./overlay
import ./panel { Brief, Controls, Report }
import ./picker { Picker }
import ./rules/campaign
import ./rules/draft { Draft }
import ./rules/puzzle { Puzzle }
import ./sharing { BrowserCopier, Copier }
import ./sound
import ./speaker { BrowserSpeaker, Speaker }
import ./toy { Toy }
import ./workshop

with Speaker = BrowserSpeaker {}
with Copier = BrowserCopier {}

// Nothing plays a note without going through the switch for the sound.
claim never uses Speaker.ring except [sound.ring]

// The draft is only saved by an edit, by Undo or by "Edit a copy".
claim never uses workshop.save except [workshop.use_tool, workshop.take_back, workshop.copy_puzzle]

// A copy never takes the place of a draft that someone has built, unless they've just said yes.
claim before workshop.copy_puzzle(puzzle) {
  nothing_to_lose(workshop.draft, puzzle) or dialog.confirm returned true
}

spec fn nothing_to_lose(draft: Draft, puzzle: Puzzle) -> Bool {
  draft == Draft.copy_of(campaign.stages[0].puzzle) or draft == Draft.copy_of(puzzle)
}

view Page() {
  <div class="page dark" on.keydown={commands.press(event)}>
    <Header/>
    if journey.is_building {
      <Bench/>
    } else {
      <main>
        <Brief/>
        <Toy/>
        <Report/>
        <Controls/>
      </main>
    }
    if overlay.shown == :puzzles { <Picker on.close={overlay.close()}/> }
    if overlay.shown == :help { <Help on.close={overlay.close()}/> }
    <dialog.ConfirmDialog/>
    <tooltips.Tooltips/>
  </div>
}

view Header() {
  <header>
    <h1>"The Spring That Keeps Descending"</h1>
    <button
      class="ghost icon"
      aria-label="Sound"
      data-tip="Sound"
      aria-pressed={sound.is_on}
      on.click={sound.toggle()}
    >
      <Icon name={if sound.is_on { icons.volume_2 } else { icons.volume_x }}/>
    </button>
    <button
      class="ghost icon"
      aria-label="How to play"
      data-tip="How to play"
      on.click={overlay.show(:help)}
    >
      <Icon name={icons.circle_question_mark}/>
    </button>
    <button aria-label="Puzzles" on.click={overlay.show(:puzzles)}>
      <Icon name={icons.layout_grid}/><span class="wide-only">"Puzzles"</span>
    </button>
  </header>
}
