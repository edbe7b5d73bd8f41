// The dialog that explains the rules and lists the keys.
import widgets/dialog
import widgets/shortcuts
import ./commands { common_commands, play_commands }
import ./overlay { Heading }

const play_keys = play_commands + common_commands

pub view Help(on.close) {
  <dialog.Dialog class="help" aria-label="How to play" on.close={on.close()}>
    <Heading title="How to play" on.close={on.close()}/>
    <div class="columns">
      <ul class="wide">
        <Rule name="Reach the flag.">
          "It begins higher than the spring, and you have only a few nudges."
        </Rule>
        <Rule name="One level down.">
          "The spring walks on for as long as the step ahead is exactly one lower than its own."
        </Rule>
        <Rule name="Pairs add up to 7.">
          "A piston sinks a level when the spring lands on it, and its partner rises. Gray stones never move."
        </Rule>
        <Rule name="The only way up.">
          "Land on a piston at 1, and it rebounds to 6 with the spring on top. Its partner drops to 1."
        </Rule>
        <Rule name="Pointed steps">"turn a spring that lands on them."</Rule>
        <Rule name="Endless walks.">
          "If the very same board comes back, the walk is stopped and cheered. Each puzzle marked ∞ hides one."
        </Rule>
      </ul>
      <shortcuts.Sheet commands={play_keys}/>
    </div>
  </dialog.Dialog>
}

view Rule(name: Str, children: view()) {
  <li><strong>"{name} "</strong>children()</li>
}
