// Finds a puzzle by its id. A generated puzzle's id holds its seed, and a handmade one's its whole
// field, so a link to either can be shared.
import time
import ./campaign
import ./code { code_of, read_code, reads_back }
import ./draft { Draft }
import ./generator { generate }
import ./puzzle { Puzzle }
import ./solver { can_win }
import ./stage { Stage }
import ./verdict { judge }

pub fn daily_id(date: time.Date) -> Text { "daily-{date}" }

pub fn wild_id(number: Int) -> Text { "wild-{number}" }

pub fn handmade_id(draft: Draft) -> Text {
  claim result.size <= 100
  claim every letter in result.bytes { letter is '0'..='9' | 'a'..='z' | '-' }

  "handmade-{code_of(draft)}"
}

pub fn find(id: Str) -> Stage? {
  if id.strip_prefix("handmade-") is some(code) { return handmade(try read_code(code)) }
  if id.strip_prefix("daily-") is some(date) { return daily(try time.Date.parse(date)) }
  if id.strip_prefix("wild-") is some(number) { return wild(try number.parse_digits(10)) }
  campaign.stages.first_where(stage => stage.id == id)
}

spec fn can_be_won(stage: Stage) -> Bool {
  can_win(stage.puzzle.start, stage.puzzle.flag, stage.puzzle.nudges)
}

spec fn has_none_to_spare(stage: Stage) -> Bool {
  every fewer in 0..stage.puzzle.nudges {
    not can_win(stage.puzzle.start, stage.puzzle.flag, fewer)
  }
}

// These seeds are negative, so that no wild field gives a daily one away.
fn daily(date: time.Date) -> Stage? {
  claim if result is some(stage) { can_be_won(stage) }

  seed = -((date.year * 100 + date.month) * 100 + date.day)
  tip = "Everyone gets the same field on {date}, and there's a new one each day."
  Stage(:grown, daily_id(date), "The Daily Descent", tip, try generate(seed))
}

fn wild(number: Int) -> Stage? {
  claim if result is some(stage) { can_be_won(stage) }

  tip = "Nobody designed this one, but it can be won. Share the page's address to share the field."
  Stage(:grown, wild_id(number), "Wild Field {number}", tip, try generate(number))
}

// The allowance isn't in the link, so nobody can send one with too many nudges or too few.
fn handmade(draft: Draft) -> Stage? {
  claim (result is not none)
    == (draft.field.steps[draft.flag].height > draft.field.steps[draft.spring].height
      and can_win(draft.board(), draft.flag, 7))
  claim if result is some(stage) {
    identical(stage.puzzle.start, draft.board()) and stage.puzzle.flag == draft.flag
  }

  claim if result is some(stage) { can_be_won(stage) and has_none_to_spare(stage) }

  verdict = try judge(draft)
  if not verdict.can_be_won() { return none }
  tip = "Somebody built this one in the workshop. It can be won, with no nudge to spare."
  Stage(:handmade, handmade_id(draft), "A Handmade Field", tip, verdict.puzzle)
}

// A shared link opens exactly the field that was built. Its nudges can win it, and no fewer can.
pub proof fn link_opens_what_was_built(draft: Draft) {
  claim if find(handmade_id(draft)) returns some(stage) {
    stage.puzzle.start == draft.board()
      and stage.puzzle.flag == draft.flag
      and can_be_won(stage)
      and has_none_to_spare(stage)
  }

  reads_back(draft)
}

// No link leads to this, since a draft is only in its builder's browser.
pub fn trial_of(puzzle: Puzzle) -> Stage {
  claim result.origin == :trial and identical(result.puzzle, puzzle)

  Stage(:trial, "draft", "Your Draft", "Playing doesn't change it, and earns no medals.", puzzle)
}

expect find("draft") is none
expect find("hairpin")?.title == "Hairpin"
expect find("wild-007")?.id == "wild-7"
expect find("daily-2027-01-08")?.puzzle != find("daily-2027-01-09")?.puzzle
expect find(each("daily-2028-02-29", "daily-9999-12-31", "wild-0")) is not none
expect find(each("", "wild-", "wild--1", "wild-99999999999999999999", "daily-2027-02-29")) is none
