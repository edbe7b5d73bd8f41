// A draft as a short code, which is how it's saved and shared. Old codes have to go on working.
//
// A code is 63 digits in base 31, which are written 0 to 9 and a to u. The first 30 give each
// spot's height and arrow, and the next 30 its color. Then come the spring's spot, the flag's, and
// a check digit, which is the sum of the others. So no two codes differ in just one place.
import ./draft { Draft, columns, number_of, rows, spot_numbered }
import ./field { Color, Field, Height, Step }
import ./grid { Direction, Spot }

const base = 31
const spot_count = rows * columns
const code_size = 2 * spot_count + 3

pub fn code_of(draft: Draft) -> Text {
  claim result.size == 63
  claim every letter in result.bytes { letter is '0'..='9' | 'a'..='z' }

  var digits = List.filled_by(code_size - 1, place => digit_at(draft, place))
  digits.push(digits.sum() % base)
  var code = ""
  for digit in digits { code.push(letter_for(digit)) }
  code
}

// Returns none unless this is exactly the code of some draft.
pub fn read_code(code: Str) -> Draft? {
  claim if result is some(draft) { code_of(draft) == code }

  if code.size != code_size { return none }
  var steps = Map<Spot, Step>()
  for number in 0..spot_count {
    step = step_for(digit_for(code[number]), digit_for(code[spot_count + number])) else continue
    steps[spot_numbered(number)] = step
  }

  spring = spot_numbered(digit_for(code[2 * spot_count]))
  flag = spot_numbered(digit_for(code[2 * spot_count + 1]))
  draft = try Draft.of(try Field.of(steps), spring, flag)

  // This tests the check digit, and refuses any letter that meant nothing above.
  if code_of(draft) == code { draft } else { none }
}

fn digit_at(draft: Draft, place: Int) -> Int {
  if place == 2 * spot_count { return number_of(draft.spring) }
  if place == 2 * spot_count + 1 { return number_of(draft.flag) }
  step = draft.step_at(spot_numbered(place % spot_count)) else return 0
  if place < spot_count { shape_digit(step) } else { color_digit(step) }
}

// A gap is 0, a step with no arrow is its height, and each way of pointing adds another 6.
fn shape_digit(step: Step) -> Int {
  if step.arrow is some(arrow) { step.height + 6 * (Int(arrow) + 1) } else { step.height }
}

fn color_digit(step: Step) -> Int {
  if step.color is some(color) { Int(color) + 1 } else { 0 }
}

fn step_for(shape: Int, color: Int) -> Step? {
  if shape <= 0 { return none }
  Step {
    height: Height((shape - 1) % 6 + 1),
    color: Color.all.get(color - 1),
    arrow: Direction.all.get((shape - 1) / 6 - 1),
  }
}

fn letter_for(digit: Int) -> u8 {
  u8(if digit < 10 { '0' + digit } else { 'a' + digit - 10 })
}

fn digit_for(letter: u8) -> Int {
  if letter < 'a' { Int(letter) - '0' } else { Int(letter) - 'a' + 10 }
}
