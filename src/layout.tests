fn block(period: Str, backdrop: Name) -> Block {
  Block { period: times.parse_period(period), backdrop }
}

test "slots run from the start of each block, and leave out breaks and spare minutes" {
  layout = Layout.new(20, [
    block("13:05-13:30", "Grey"),
    block("9-9:50", "Grey"),
    block("9:50-10:10", "White"),
  ])
  expect layout.slots().map(slot => "{slot.period.text()} {slot.backdrop}")
    == ["09:00-09:20 Grey", "09:20-09:40 Grey", "09:50-10:10 White", "13:05-13:25 Grey"]
  expect layout.starts_with("Grey").map(times.clock) == ["09:00", "09:20", "13:05"]
  expect layout.starts_with("Brick").is_empty()
  expect layout.backdrops() == ["Grey", "White"]
}

test "a day can run from midnight to midnight" {
  expect Layout.new(1, [block("0-24", "Grey")]).slots().size == 1440
  expect Layout.new(1440, [block("0-24", "Grey")]).slots().size == 1
}

test "a layout needs blocks that don't overlap, with a slot in each" {
  expect Layout.new(10, []) fails :no_blocks
  expect Layout.new(10, [block("9-9:09", "Grey")]) fails :too_short(_)
  expect Layout.new(10, [block("10:59-12", "White"), block("9-11", "Grey")]) fails :overlap(_, _)
  expect Layout.new(10, [block("9-10", "Grey"), block("9-10", "Grey")]) fails :overlap(_, _)
}

test "a name is one line that's safe to draw" {
  expect Name.of("Zoë O'Neil") is not none and Name.of("می\u{200c}نا") is not none
  expect Name.of(each("", " ", "a\nb", "a\tb", "a\x1b[2J")) is none
}
