// Everything that can be done from the keyboard.
import widgets/shortcuts { Command }
import ./journey
import ./overlay
import ./play
import ./rules/grid { Direction }
import ./sound

pub type Action =
  | nudge(Direction)
  | skip
  | hint
  | undo
  | start_over
  | go_on
  | puzzles
  | sound
  | help

pub const commands: List<Command<Action>> = [
  Command { id: :nudge(:up), label: "Nudge up", keys: "up" },
  Command { id: :nudge(:down), label: "Nudge down", keys: "down" },
  Command { id: :nudge(:left), label: "Nudge left", keys: "left" },
  Command { id: :nudge(:right), label: "Nudge right", keys: "right" },
  Command { id: :skip, label: "Skip a walk", keys: "s" },
  Command { id: :hint, label: "Hint", keys: "h" },
  Command { id: :undo, label: "Undo", keys: "z" },
  Command { id: :start_over, label: "Start over", keys: "r" },
  Command { id: :go_on, label: "Next puzzle", keys: "n" },
  Command { id: :puzzles, label: "All the puzzles", keys: "p" },
  Command { id: :sound, label: "Sound on or off", keys: "m" },
  Command { id: :help, label: "How to play", keys: "?" },
]

var listener = shortcuts.Listener()

pub fn press(key: KeyEvent) {
  chosen = @listener.press(key, commands) else return

  // A key that's held too long mustn't spend a second nudge.
  if key.repeat { return }
  match chosen {
    :nudge(direction) => play.nudge(direction)
    :skip => play.finish_walk()
    :hint => play.ask_for_hint()
    :undo => play.undo()
    :start_over => play.start_over()
    :go_on => journey.go_on()
    :puzzles => overlay.show(:puzzles)
    :sound => sound.toggle()
    :help => overlay.show(:help)
  }
}
