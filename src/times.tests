fn read(typed: Str) -> Text { list_periods(parse_periods(typed)) }

test "periods can be typed on either clock" {
  expect parse_periods("9:05-10") == [Period { start: 545, end: 600 }]
  expect read("9-10:30, 14:00 - 16") == "09:00-10:30, 14:00-16:00"
  expect read("9AM to 12pm,1:15 pm–2pm,") == "09:00-12:00, 13:15-14:00"
  expect read("12am-12:30am, 11pm-12am, 23-24") == "00:00-00:30, 23:00-24:00, 23:00-24:00"
  expect read("01-03, 1am-3am, 0-3") == "01:00-03:00, 01:00-03:00, 00:00-03:00"
  expect read("9-10\n11-12\n") == "09:00-10:00, 11:00-12:00"
  expect parse_periods(" All day ") == [Period { start: 0, end: 1440 }]
  expect parse_periods(" , ").is_empty()
}

test "a period that could mean two things is refused" {
  expect read("1-3pm") fails :unclear_half("1-3pm")
  expect read("9-10, 1-3") fails :unclear_start("1-3")
  expect read("6-2") fails :unclear_start("6-2")
  expect read("9-5") fails :backwards("9-5")
  expect read("9-9") fails :backwards("9-9")
  expect read("9-10, mornings") fails :not_a_period("mornings")
}

test "a time that isn't on the clock is refused" {
  time = each("", "24:01", "25", "9:60", "9:5", "9:", "930", "0am", "13pm", "+9", "9.30", "é")
  expect read("{time}-24") fails :not_a_time(_)
}

test "what's shown can be typed back in" (periods: List<Period>) {
  expect parse_periods(list_periods(periods)) == periods
}

test "any text is read or refused" (typed: Text) {
  _ = parse_periods(typed) catch mistake { expect not mistake.message().is_empty() }
}
