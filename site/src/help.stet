// The dialog that explains the rules and lists the keys.
import widgets/dialog
import widgets/shortcuts
import ./commands { common_commands, play_commands, workshop_commands }
import ./journey
import ./overlay { Heading }

const play_keys = play_commands + common_commands

pub view Help(on.close) {
  <dialog.Dialog class="help" aria-label="How to play" on.close={on.close()}>
    <Heading title="How to play" on.close={on.close()}/>
    if journey.is_building {
      <WorkshopHelp/>
      <h3>"In a puzzle"</h3>
      <PlayHelp/>
    } else {
      <PlayHelp/>
      <WorkshopHelp/>
    }
  </dialog.Dialog>
}

view PlayHelp() {
  <div class="columns">
    <ul class="wide">
      <Rule name="Reach the flag.">
        "It begins higher than the spring, and you have only a few nudges."
      </Rule>
      <Rule name="One level down.">
        "The spring walks on for as long as the step ahead is exactly one lower than its own."
      </Rule>
      <Rule name="Pairs add up to 7.">
        "A piston sinks a level when the spring lands on it, and its partner rises. Gray stones never move."
      </Rule>
      <Rule name="The only way up.">
        "Land on a piston at 1, and it rebounds to 6 with the spring on top. Its partner drops to 1."
      </Rule>
      <Rule name="Pointed steps">"turn a spring that lands on them."</Rule>
      <Rule name="Endless walks.">
        "If the very same board comes back, the walk is stopped and cheered. Each puzzle marked ∞ hides one."
      </Rule>
    </ul>
    <shortcuts.Sheet commands={play_keys}/>
  </div>
}

view WorkshopHelp() {
  <h3>"In the workshop"</h3>
  <div class="columns">
    <ul class="wide">
      <Rule name="Build a field of your own.">
        "The workshop is in the list of puzzles, and Edit a copy starts it from the open one. That asks before it replaces a draft that you've built. Your draft is kept in this browser."
      </Rule>
      <Rule name="Choose a spot, and then a tool.">
        "Click or tap the spot, or use the arrow keys. Then press a button, or its key."
      </Rule>
      <Rule name="Steps.">
        "Add puts a stone in a gap, and Remove takes a step away. The buttons and keys 1 to 6 set a height, or add a stone at that height. A piston's partner moves with it, and nothing rebounds."
      </Rule>
      <Rule name="Arrows.">"Point a step any way, or give it no arrow."</Rule>
      <Rule name="Stairs">
        "run from the chosen step, the way it points, or to the right if it has no arrow. Each spot is set one level lower, until height 1 or the edge, and gaps become stones. They can cross both pistons of a pair only where those would add up to 7."
      </Rule>
      <Rule name="Pistons.">
        "Press Link on one stone, and then click or tap another, or move there and press Link again. The second becomes 7 minus the first. There are colors for eight pairs. Unlinking a pair, or removing one of it, leaves stones."
      </Rule>
      <Rule name="The spring and the flag">
        "move to the chosen step. They stand on two different steps, which can't be removed."
      </Rule>
      <Rule name="Undo">"takes back each edit since the page was loaded, even Edit a copy."</Rule>
      <Rule name="Try it and Share.">
        "You can try a field once its flag is higher than its spring, and share it once it can be won in 7 nudges or fewer."
      </Rule>
    </ul>
    <shortcuts.Sheet commands={workshop_commands}/>
  </div>
}

view Rule(name: Str, children: view()) {
  <li><strong>"{name} "</strong>children()</li>
}
