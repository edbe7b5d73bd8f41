// Which dialog is open, and the heading that they share.
import icons { Icon }

pub type Overlay = puzzles | help

pub var shown: Overlay? = none

pub fn show(overlay: Overlay) { @shown = overlay }

pub fn close() { @shown = none }

pub view Heading(title: Str, note: Str = "", on.close) {
  <header>
    <h2>{title}</h2>
    <p>{note}</p>
    <button class="ghost icon" aria-label="Close" on.click={on.close()}>
      <Icon name={icons.x}/>
    </button>
  </header>
}
