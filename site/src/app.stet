import icons { Icon }
import widgets/tooltips
import ./commands
import ./overlay
import ./panel { Brief, Controls, Report }
import ./picker { Picker }
import ./toy { Toy }

view Page() {
  <div class="page dark" on.keydown={commands.press(event)}>
    <Header/>
    <main>
      <Brief/>
      <Toy/>
      <Report/>
      <Controls/>
    </main>
    if overlay.shown == :puzzles { <Picker on.close={overlay.close()}/> }
    <tooltips.Tooltips/>
  </div>
}

view Header() {
  <header>
    <h1>"The Spring That Keeps Descending"</h1>
    <button aria-label="Puzzles" on.click={overlay.show(:puzzles)}>
      <Icon name={icons.layout_grid}/><span class="wide-only">"Puzzles"</span>
    </button>
  </header>
}
