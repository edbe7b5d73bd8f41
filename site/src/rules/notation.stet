// Fields are written as text, with a line for each row and a word for each spot.
//
// A word is "." for a gap, or a height from 1 to 6 and then any of these marks: a color's first
// letter for a piston, one of ^ > v < for an arrow, S for the spring and F for the flag.
import ./field { Color, Field, Height, Step }
import ./grid { Direction, Spot }

pub fn read_field(text: Str) -> Field? {
  var steps = Map<Spot, Step>()
  for spot, word in words_by_spot(text) {
    if word != "." { steps[spot] = try read_step(word) }
  }

  Field.of(steps)
}

// Returns none unless exactly one word has the mark.
pub fn find_mark(text: Str, mark: Str) -> Spot? {
  words = words_by_spot(text)
  [spot] = words.keys().filter(at => words[at].contains(mark)) else return none
  spot
}

fn words_by_spot(text: Str) -> Map<Spot, Text> {
  var words = Map<Spot, Text>()
  for row, line in text.lines() {
    for column, word in line.words().list() { words[Spot { column, row }] = word }
  }

  words
}

fn read_step(word: Str) -> Step? {
  var step = Step { height: try Height.of(try word.first_bytes(1).to_int()) }
  for mark in word.bytes[1..] {
    if arrow_for(mark) is some(arrow) {
      step.arrow = arrow
    } else if mark is not 'S' | 'F' {
      step.color = try Color.all.first_where(color => color.name[0] == mark)
    }
  }

  step
}

pub table arrow_for(mark: u8) -> Direction? {
  '^'  => :up
  '>'  => :right
  'v'  => :down
  '<'  => :left
  else => none
}
