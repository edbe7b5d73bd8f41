// Finds a puzzle by its id. A generated puzzle's id holds its seed, so a link to it can be shared.
import time
import ./campaign
import ./generator { generate }
import ./solver { can_win }
import ./stage { Stage }

pub fn daily_id(date: time.Date) -> Text { "daily-{date}" }

pub fn wild_id(number: Int) -> Text { "wild-{number}" }

pub fn find(id: Str) -> Stage? {
  if id.strip_prefix("daily-") is some(date) { return daily(try time.Date.parse(date)) }
  if id.strip_prefix("wild-") is some(number) { return wild(try number.parse_digits(10)) }
  campaign.stages.first_where(stage => stage.id == id)
}

spec fn can_be_won(stage: Stage) -> Bool {
  can_win(stage.puzzle.start, stage.puzzle.flag, stage.puzzle.nudges)
}

// These seeds are negative, so that no wild field gives a daily one away.
fn daily(date: time.Date) -> Stage? {
  claim if result is some(stage) { can_be_won(stage) }

  seed = -((date.year * 100 + date.month) * 100 + date.day)
  tip = "Everyone gets the same field on {date}, and there's a new one each day."
  Stage(daily_id(date), "The Daily Descent", tip, try generate(seed))
}

fn wild(number: Int) -> Stage? {
  claim if result is some(stage) { can_be_won(stage) }

  tip = "Nobody designed this one, but it can be won. Share the page's address to share the field."
  Stage(wild_id(number), "Wild Field {number}", tip, try generate(number))
}

expect find("hairpin")?.title == "Hairpin"
expect find("wild-007")?.id == "wild-7"
expect find("daily-2027-01-08")?.puzzle != find("daily-2027-01-09")?.puzzle
expect find(each("daily-2028-02-29", "daily-9999-12-31", "wild-0")) is not none
expect find(each("", "wild-", "wild--1", "wild-99999999999999999999", "daily-2027-02-29")) is none
