// A draft as a short code, which is how it's saved and shared. Old codes have to go on working.
//
// A code is 63 digits in base 31, which are written 0 to 9 and a to u. The first 30 give each
// spot's height and arrow, and the next 30 its color. Then come the spring's spot, the flag's, and
// a check digit, which is the sum of the others. So no two codes differ in just one place.
import ./bench_grid { columns, is_on_grid, number_of, rows, spot_numbered }
import ./draft { Draft }
import ./field { Color, Field, Height, Step, is_in_a_pair }
import ./grid { Direction, Spot }

const base = 31
const spot_count = rows * columns
const code_size = 2 * spot_count + 3

pub fn code_of(draft: Draft) -> Text {
  claim result.size == 63
  claim every letter in result.bytes { letter is '0'..='9' | 'a'..='z' }
  claim every place in 0..62 { result[place] == letter_for(digit_at(draft, place)) }
  claim result[62] == letter_for(digits_of(draft).sum() % base)

  var digits = digits_of(draft)
  digits.push(digits.sum() % base)
  var code = ""
  for done, digit in digits {
    invariant code.size == done and every i in 0..done { code[i] == letter_for(digits[i]) }

    code.push(letter_for(digit))
  }

  code
}

// Returns none unless this is exactly the code of some draft.
pub fn read_code(code: Str) -> Draft? {
  claim if result is some(draft) { code_of(draft) == code }

  if code.size != code_size { return none }
  spring = spot_numbered(digit_for(code[2 * spot_count]))
  flag = spot_numbered(digit_for(code[2 * spot_count + 1]))
  draft = try Draft.of(try Field.of(steps_in(code)), spring, flag)

  // This tests the check digit, and refuses any letter that meant nothing above.
  if code_of(draft) == code { draft } else { none }
}

fn steps_in(code: Str) -> Map<Spot, Step> {
  require code.size == code_size
  claim every spot: Spot {
    result.get(spot) == if is_on_grid(spot) { step_in(code, number_of(spot)) } else { none }
  }

  var steps = Map<Spot, Step>()
  for number in 0..spot_count {
    invariant every spot: Spot {
      steps.get(spot)
        == if is_on_grid(spot) and number_of(spot) < number {
          step_in(code, number_of(spot))
        } else {
          none
        }
    }

    if step_in(code, number) is some(step) { steps[spot_numbered(number)] = step }
  }

  steps
}

fn digits_of(draft: Draft) -> List<Int> {
  claim result.size == 62 and every place, digit in result { digit == digit_at(draft, place) }

  List.filled_by(code_size - 1, place => digit_at(draft, place))
}

fn digit_at(draft: Draft, place: Int) -> Int {
  claim 0 <= result < base

  if place == 2 * spot_count { return number_of(draft.spring) }
  if place == 2 * spot_count + 1 { return number_of(draft.flag) }
  step = draft.step_at(spot_numbered(place % spot_count)) else return 0
  if place < spot_count { shape_digit(step) } else { color_digit(step) }
}

// A gap is 0, a step with no arrow is its height, and each way of pointing adds another 6.
fn shape_digit(step: Step) -> Int {
  if step.arrow is some(arrow) { step.height + 6 * (Int(arrow) + 1) } else { step.height }
}

fn color_digit(step: Step) -> Int {
  if step.color is some(color) { Int(color) + 1 } else { 0 }
}

fn step_in(code: Str, number: Int) -> Step? {
  (shape, color) = (digit_for(code[number]), digit_for(code[spot_count + number]))
  if shape <= 0 { return none }
  Step {
    height: Height((shape - 1) % 6 + 1),
    color: Color.all.get(color - 1),
    arrow: Direction.all.get((shape - 1) / 6 - 1),
  }
}

fn letter_for(digit: Int) -> u8 {
  u8(if digit < 10 { '0' + digit } else { 'a' + digit - 10 })
}

fn digit_for(letter: u8) -> Int {
  if letter < 'a' { Int(letter) - '0' } else { Int(letter) - 'a' + 10 }
}

// A field has the same code however it was built.
pub proof fn equal_drafts_share_a_code(a: Draft, b: Draft) {
  require a == b
  claim code_of(a) == code_of(b)

  prove every place in 0..62 { digit_at(a, place) == digit_at(b, place) }
}

// A code opens exactly the draft that it was made from.
pub proof fn reads_back(draft: Draft) {
  claim read_code(code_of(draft)) == draft

  code = code_of(draft)
  prove every place in 0..62 { digit_for(code[place]) == digit_at(draft, place) }
  prove every number in 0..30 {
    step_in(code, number) == draft.step_at(spot_numbered(number))
  }

  steps = steps_in(code)
  prove every spot: Spot { steps.get(spot) == draft.field.steps.get(spot) }
  prove every spot, step in steps { step.color is none or is_in_a_pair(steps, spot, step) }
  prove Field.of(steps) is not none
  if Field.of(steps) is some(field) {
    prove Draft.of(field, draft.spring, draft.flag) is not none
    if Draft.of(field, draft.spring, draft.flag) is some(again) {
      equal_drafts_share_a_code(again, draft)
    }
  }
}

// Changing any one character of a code spoils it.
pub proof fn one_change_is_refused(draft: Draft, changed: Str, place: Int) {
  require changed.size == 63, 0 <= place < 63
  require every i in 0..63 { (changed[i] != code_of(draft)[i]) == (i == place) }
  claim read_code(changed) is none

  if read_code(changed) is some(other) {
    if place < 62 {
      prove digits_of(other) == digits_of(draft).with_item_at(place, digit_at(other, place))
    } else {
      prove digits_of(other) == digits_of(draft)
    }
  }
}
