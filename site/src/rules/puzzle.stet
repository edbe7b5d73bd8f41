// A puzzle is a field with a spring, a flag and a few nudges to get from one to the other.
import ./grid { Spot }
import ./notation { find_mark, read_field }
import ./walk { Board }

pub type Puzzle { pub readonly start: Board, pub readonly flag: Spot, pub readonly nudges: Int }
  // The flag begins higher than the spring.
  claim @start.field.steps.has(@flag)
  claim @start.field.steps[@flag].height > @start.field.steps[@start.spring].height
  claim @nudges >= 1

pub fn Puzzle.of(take start: Board, flag: Spot, nudges: Int) -> Puzzle? {
  spec steps = (old start).field.steps
  claim (result is not none)
    == (nudges > 0 and steps.has(flag) and steps[flag].height > steps[start.spring].height)
  claim if result is some(puzzle) {
    identical(puzzle.start, start) and puzzle.flag == flag and puzzle.nudges == nudges
  }

  flag_step = try start.field.steps.get(flag)
  if flag_step.height <= start.height() or nudges < 1 { return none }
  Puzzle { start, flag, nudges }
}

// notation.stet says how to write the text.
pub fn Puzzle.read(text: Str, nudges: Int) -> Puzzle? {
  start = Board { field: try read_field(text), spring: try find_mark(text, "S"), heading: :right }
  Puzzle.of(start, try find_mark(text, "F"), nudges)
}

expect Puzzle.read("2S 3F", 1) is not none
expect Puzzle.read("2S 3F", 0) is none
expect Puzzle.read(each("2S 2F", "2S 1F", "2SF", "2S 3", "2 3F", ".S 3F"), 1) is none
