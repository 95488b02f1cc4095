// Times and periods within the one day, and how people type them.
import unicode

pub const minutes_per_day = 24 * 60
const noon = 12 * 60

// Minutes since midnight. The midnight at the end of the day is included, so that a period can end
// there.
pub type Minute = Int where 0 <= it <= minutes_per_day

// A period includes its first minute, and stops just before `end`.
pub data Period { start: Minute, end: Minute } where start < end

pub const all_day = Period { start: 0, end: minutes_per_day }

pub type Mistake =
  | not_a_period(Text)
  | not_a_time(Text)
  | unclear_half(Text)
  | unclear_start(Text)
  | unclear_end(Text)
  | backwards(Text)

pub fn Mistake.message(self) -> Text {
  match self {
    :not_a_period(typed) => "\"{typed}\" isn't a period such as 9:30-11."
    :not_a_time(typed) => "\"{typed}\" isn't a time such as 9, 14:30 or 2:30pm."
    :unclear_half(typed) => "In \"{typed}\", put am or pm on both times."
    :unclear_start(typed) => "\"{typed}\" could be am or pm. Write the afternoon like 13-15 or 1pm-3pm, and the early morning like 01-03 or 1am-3am."
    :unclear_end(typed) => "\"{typed}\" could end at noon or midnight. Write 12pm for noon, or a period like 9-24 to run until midnight."
    :backwards(typed) => "\"{typed}\" has to end after it starts. For 2pm, write 14 or 2pm."
  }
}

// Whether what was typed is two times with a dash or "to" between them, even though it's refused.
pub fn Mistake.is_like_a_period(self) -> Bool {
  match self {
    :not_a_period(_) | :not_a_time(_) => false
    :unclear_half(_) | :unclear_start(_) | :unclear_end(_) | :backwards(_) => true
  }
}

pub fn clock(minute: Minute) -> Text { "{(minute / 60).zero_pad(2)}:{(minute % 60).zero_pad(2)}" }

pub fn Period.text(self) -> Text { "{clock(@start)}-{clock(@end)}" }

pub fn Period.twelve_hour_text(self) -> Text {
  "{twelve_hour_clock(@start)}-{twelve_hour_clock(@end)}"
}

fn twelve_hour_clock(minute: Minute) -> Text {
  hour = minute / 60
  half = if 12 <= hour < 24 { "pm" } else { "am" }
  "{(hour + 11) % 12 + 1}:{(minute % 60).zero_pad(2)}{half}"
}

// Writes periods in a way that `parse_periods` reads back.
pub fn list_periods(periods: [Period]) -> Text {
  periods.map(period => if period == all_day { "all day" } else { period.text() }).join(", ")
}

// Reads a list such as "9-10:30, 2pm-4pm" or "all day". A new line counts as a comma.
pub fn parse_periods(typed: Str) -> List<Period> {
  var periods = List<Period>()
  for part in typed.replace("\n", ",").split(',') {
    words = unicode.words(part).join(" ")
    if words.is_empty() { continue }
    periods.push(if words.equals_no_case_ascii("all day") { all_day } else { parse_period(words) })
  }

  periods
}

pub fn parse_period(typed: Str) -> Period {
  shown = typed.trim()
  plain = shown.lower_ascii().replace("–", "-").replace(" to ", "-")
  (first, some(second)) = plain.cut('-') else fail Mistake.not_a_period(shown)
  start = parse_time(first.trim()) else fail Mistake.not_a_time(first.trim())
  end = parse_time(second.trim()) else fail Mistake.not_a_time(second.trim())

  // Read literally, "1-3pm" would offer someone's whole morning, so it isn't guessed at.
  if start.has_half != end.has_half { fail Mistake.unclear_half(shown) }
  if start.may_be_afternoon { fail Mistake.unclear_start(shown) }

  // After a morning's start, 12am is often a slip for noon.
  ends_at_12am = end.has_half and end.minute == 0
  if ends_at_12am and start.minute < noon { fail Mistake.unclear_end(shown) }

  end_minute = if ends_at_12am { minutes_per_day } else { end.minute }
  if end_minute <= start.minute { fail Mistake.backwards(shown) }
  Period { start: start.minute, end: end_minute }
}

pub fn is_like_a_period(typed: Str) -> Bool {
  _ = parse_period(typed) catch mistake { return mistake.is_like_a_period() }
  true
}

type TypedTime {
  minute: Minute,
  // It was written with am or pm.
  has_half: Bool,
  // It's early on the 24-hour clock, but was written as people write the afternoon, such as 2:30.
  may_be_afternoon: Bool,
}

fn parse_time(typed: Str) -> TypedTime? {
  text = typed.replace(".m", "m").replace("m.", "m")  // As in p.m.
  before_half = text.strip_suffix("am") else text.strip_suffix("pm")
  (hour_text, minute_text) = (before_half else text).trim().cut(':')
  if hour_text.size > 2 or (minute_text is some(digits) and digits.size != 2) { return none }

  var hour = try hour_text.parse_digits(10)
  minute = try (minute_text else "00").parse_digits(10)
  if minute > 59 { return none }

  has_half = before_half is not none
  if has_half {
    if not 1 <= hour <= 12 { return none }
    hour = hour % 12 + if text.ends_with("pm") { 12 } else { 0 }
  }

  may_be_afternoon = not has_half and hour_text.size == 1 and 1 <= hour <= 6
  TypedTime { minute: try Minute.of(hour * 60 + minute), has_half, may_be_afternoon }
}
