// Everything that can be done from the keyboard.
import widgets/shortcuts { Command }
import ./journey
import ./overlay
import ./play
import ./rules/field { Height, highest }
import ./rules/grid { Direction }
import ./sharing
import ./sound
import ./workshop { Tool }

pub type Action =
  | nudge(Direction)
  | skip
  | hint
  | undo
  | start_over
  | go_on
  | workshop
  | puzzles
  | sound
  | help
  | move_cursor(Direction)
  | use_tool(Tool)
  | give_up_link
  | undo_edit
  | try_draft
  | share

pub const play_commands: List<Command<Action>> = [
  Command { id: :nudge(:up), label: "Nudge up", keys: "up" },
  Command { id: :nudge(:down), label: "Nudge down", keys: "down" },
  Command { id: :nudge(:left), label: "Nudge left", keys: "left" },
  Command { id: :nudge(:right), label: "Nudge right", keys: "right" },
  Command { id: :skip, label: "Skip a walk", keys: "s" },
  Command { id: :hint, label: "Hint", keys: "h" },
  Command { id: :undo, label: "Undo", keys: "z" },
  Command { id: :start_over, label: "Start over", keys: "r" },
  Command { id: :go_on, label: "Next puzzle", keys: "n" },
  Command { id: :workshop, label: "To the workshop", keys: "w" },
]

pub const workshop_commands: List<Command<Action>> = [
  Command { id: :move_cursor(:up), label: "Choose the spot above", keys: "up" },
  Command { id: :move_cursor(:down), label: "Choose the spot below", keys: "down" },
  Command { id: :move_cursor(:left), label: "Choose the spot to the left", keys: "left" },
  Command { id: :move_cursor(:right), label: "Choose the spot to the right", keys: "right" },
  Command { id: :use_tool(:add_stone), label: "Add a stone", keys: "a" },
  Command { id: :use_tool(:remove), label: "Remove a step", keys: "x" },
  Command { id: :use_tool(:raise), label: "Raise", keys: "plus" },
  Command { id: :use_tool(:lower), label: "Lower", keys: "-" },
  Command { id: :use_tool(:stairs), label: "Lay stairs", keys: "d" },
  Command { id: :use_tool(:arrow(:up)), label: "Point up", keys: "shift+up" },
  Command { id: :use_tool(:arrow(:down)), label: "Point down", keys: "shift+down" },
  Command { id: :use_tool(:arrow(:left)), label: "Point left", keys: "shift+left" },
  Command { id: :use_tool(:arrow(:right)), label: "Point right", keys: "shift+right" },
  Command { id: :use_tool(:arrow(none)), label: "No arrow", keys: "n" },
  Command { id: :use_tool(:link), label: "Link, on each stone", keys: "l" },
  Command { id: :give_up_link, label: "Give up a link", keys: "escape" },
  Command { id: :use_tool(:unlink), label: "Unlink", keys: "u" },
  Command { id: :use_tool(:spring), label: "Move the spring here", keys: "s" },
  Command { id: :use_tool(:flag), label: "Move the flag here", keys: "f" },
  Command { id: :undo_edit, label: "Undo an edit", keys: "z" },
  Command { id: :try_draft, label: "Try it", keys: "t" },
  Command { id: :share, label: "Share, and copy the link", keys: "c" },
]

// These have no line in the help. On most keyboards, + is typed with Shift.
const unlisted_commands: List<Command<Action>> = [
  Command { id: :use_tool(:raise), label: "Raise", keys: "shift+plus" },
  Command { id: :use_tool(:remove), label: "Remove a step", keys: "delete" },
]
  + List.filled_by(highest, i => {
    Command { id: :use_tool(:height(Height(i + 1))), label: "Height {i + 1}", keys: "{i + 1}" }
  })

pub const common_commands: List<Command<Action>> = [
  Command { id: :puzzles, label: "All the puzzles", keys: "p" },
  Command { id: :sound, label: "Sound on or off", keys: "m" },
  Command { id: :help, label: "How to play", keys: "?" },
]

live commands = if journey.is_building {
  workshop_commands + unlisted_commands + common_commands
} else {
  play_commands + common_commands
}

var listener = shortcuts.Listener()

pub fn press(key: KeyEvent) {
  chosen = @listener.press(key, @commands) else return

  // A key that's held too long mustn't spend a second nudge, or make a second edit.
  if key.repeat and chosen is not :move_cursor(_) { return }
  match chosen {
    :nudge(direction) => play.nudge(direction)
    :skip => play.finish_walk()
    :hint => play.ask_for_hint()
    :undo => play.undo()
    :start_over => play.start_over()
    :go_on => journey.go_on()
    :workshop => journey.go_to_workshop()
    :puzzles => overlay.show(:puzzles)
    :sound => sound.toggle()
    :help => overlay.show(:help)
    :move_cursor(direction) => workshop.move_cursor(direction)
    :use_tool(tool) => workshop.use_tool(tool)
    :give_up_link => workshop.give_up_link()
    :undo_edit => workshop.take_back()
    :try_draft => journey.try_draft()
    :share => sharing.share()
  }
}
