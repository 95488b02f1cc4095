import ./samples { ann_and_bob, layout_of }

fn read_layout(slot_minutes: Str, blocks: Str) -> Layout {
  DayForm { slot_minutes, blocks }.layout()
}

fn layout_problem(slot_minutes: Str, blocks: Str) -> Text {
  _ = read_layout(slot_minutes, blocks) catch problem { return problem.message }
  "accepted"
}

test "blocks are separated by commas or lines, and a backdrop keeps its first spelling" {
  expect read_layout(" 15 ", "9 am to 12 pm Light  grey,\n14-15 light GREY\n13 - 14 18% grey")
    == layout_of(15, [("9-12", "Light grey"), ("13-14", "18% grey"), ("14-15", "Light grey")])
}

test "a mistake in the layout is explained" {
  expect layout_problem(each("", "0", "-5", "1441", "ten"), "9-10 Grey").starts_with("A slot has")
  expect layout_problem("10", " ") == "Enter at least one block, such as 9-12 Grey."
  expect layout_problem("10", "9-10") == "Enter a backdrop for 09:00-10:00."
  expect layout_problem("10", "Grey 9-10") == `"Grey 9-10" isn't a block such as 9-12:30 Grey.`
  expect layout_problem("10", "1-4 pm Grey") == `In "1-4 pm", put am or pm on both times.`
  expect layout_problem("10", "9-5 Grey").starts_with(`"9-5" has to end after it starts.`)
  expect layout_problem("10", "9-11 A, 10-12 B")
    == "The blocks 09:00-11:00 and 10:00-12:00 overlap."
  expect layout_problem("90", "9-10 Grey") == "The block 09:00-10:00 is shorter than one slot."
}

test "the heading needs a company, and nothing that would upset a terminal" {
  expect DayForm { title: " Acme\tLtd " }.heading() == Heading { title: "Acme Ltd", details: "" }
  expect DayForm { title: "\u{a0}" }.heading() fails Problem {
    message: "Enter the company's name.",
  }

  expect DayForm { title: "Acme", details: "\x1b[2J" }.heading() fails Problem { .. }
}

test "any blocks are read or refused" (blocks: Text) { _ = layout_problem("10", "9-10 {blocks}") }

test "a day's form reads back as that day" {
  current = ann_and_bob()
  form = DayForm.of(current)
  expect form.heading() == current.heading and form.layout() == current.layout
  expect DayForm { ..form, blocks: form.blocks.lower_ascii() }.layout(["Grey"]).backdrops()
    == ["Grey", "white"]
}

fn reads_back(layout: Layout) -> Bool {
  DayForm.of(Day.new(ann_and_bob().heading, layout)).layout() == layout
}

test "a backdrop whose name begins with AM or PM reads back" {
  expect reads_back(read_layout("60", "9am-11am AM grey, 1pm-2pm PM white"))
}

test "any backdrop that can be typed reads back, in any period" (period: times.Period, rest: Text) {
  first = each("", "am ", "PM ", "a.m. ", "P.M ", "to ", "- ", ":30 ", "12 ")
  typed = read_layout("1", "9am-11am {first}{rest}") catch _ { return }
  expect reads_back(Layout.new(1, [Block { period, backdrop: typed.blocks[0].backdrop }]))
}

test "p.m. isn't taken for part of a backdrop's name" {
  expect layout_problem("60", "1-3 p.m. Grey") == `In "1-3 p.m.", put am or pm on both times.`
}

test "free times can be pasted from a calendar" {
  form = PersonForm { name: "Cy", free: "9:00\u{202f}AM\u{2009}–\u{2009}10:00\u{202f}AM" }
  expect times.list_periods(form.request(ann_and_bob().layout).free) == "09:00-10:00"
}

const marks =
  "\u{61c}\u{200e}\u{200f}\u{202a}\u{202b}\u{202c}\u{202d}\u{202e}\u{2066}\u{2067}\u{2068}\u{2069}"

// Reads the day's four fields, and then a person's two.
fn read_fields(typed: [Text]) -> (Heading, Layout, Request) {
  form = DayForm { title: typed[0], details: typed[1], slot_minutes: typed[2], blocks: typed[3] }
  request = PersonForm { name: typed[4], free: typed[5] }.request(form.layout())
  (form.heading(), form.layout(), request)
}

test "any direction mark, anywhere in any field, makes no difference" {
  plain: List<Text> = [
    "Acme Ltd",
    "",
    " 20",
    "9am to 1pm Grey, , 14-15 grey",
    "Ann  Lee",
    "all day, 9-10,",
  ]
  mark = each(marks.char_list())
  for field, text in plain {
    for at in 0..=text.size {
      var marked = copy plain
      marked[field].insert(at, "{mark}")
      expect read_fields(marked) == read_fields(plain)
    }
  }
}

test "the characters around the direction marks are kept, refused or taken for spaces" {
  for kept in "\u{61b}\u{61d}\u{200b}\u{200c}\u{200d}\u{2010}\u{2065}\u{206a}".chars {
    expect read_line("A{kept}B") == "A{kept}B"
  }

  for space in "\u{2029}\u{202f}".chars { expect read_line("A{space}B") == "A B" }
  expect read_line("\u{200e}A\x07") fails Problem { message: "Take out the control characters." }
}

type Hour = Int where 1 <= it <= 11

test "however am and pm are written, both forms read the same period" (first: Hour, last: Hour) {
  (am, pm) = each(("am", "pm"), ("AM", "PM"), ("a.m.", "p.m."), ("A.M", "P.M"), ("am.", "pm."))
  gap = each("", " ", "\t", "\u{a0}", "\u{202f}")
  typed = "{first}{gap}{am}{gap}-{gap}{last}:30{gap}{pm}"
  meant = times.Period { start: first * 60, end: (last + 12) * 60 + 30 }
  layout = read_layout("1", "{typed} Grey")
  expect layout.blocks == [Block { period: meant, backdrop: "Grey" }]
  expect PersonForm { name: "Cy", free: typed }.request(layout).free == [meant]
  expect layout_problem("1", "1-{last}:30{gap}{pm} Grey").ends_with("put am or pm on both times.")
}

fn read_free(free: Str) -> List<times.Period> {
  PersonForm { name: "Cy", free }.request(layout_of(60, [("9-10", "Grey")])).free
}

test "in both forms, a start that could be afternoon or night is refused, and no other is" {
  (minute, minute_text) = each((0, ""), (0, ":00"), (59, ":59"))
  dash = each("-", " – ", " to ")
  for hour in 0..24 {
    for end in hour + 1..=24 {
      for hour_text in ["{hour}", hour.zero_pad(2)] {
        typed = "{hour_text}{minute_text}{dash}{end}"
        if hour_text is "1" | "2" | "3" | "4" | "5" | "6" {
          message = layout_problem("1", "{typed} Grey")
          expect message.starts_with("\"{typed}\"")
            and message.contains("afternoon like 13-15")
            and message.contains("early morning like 01-03")
          expect read_free("9-10, {typed}") fails Problem(problem) and problem.message == message
        } else {
          meant = times.Period { start: hour * 60 + minute, end: end * 60 }
          expect read_layout("1", "{typed} Grey").blocks[0].period == meant
          expect read_free(typed) == [meant]
        }
      }
    }
  }
}

test "in both forms, a period may end at 12am just if it starts with pm" {
  end = each("12am", "12:00am", "12 AM", "12:00\u{202f}a.m.")
  dash = each("-", " – ", " to ")
  (minute, minute_text) = each((0, ""), (0, ":00"), (59, ":59"))
  for hour in 1..=12 {
    morning = "{hour}{minute_text}am{dash}{end}"
    message = layout_problem("1", "{morning} Grey")
    quoted = morning.replace("\u{202f}", " ")
    expect message.starts_with("\"{quoted}\" could end at noon or midnight.")
    expect read_free("7-8, {morning}") fails Problem(problem) and problem.message == message
    expect layout_problem("1", "7-8 Blue {morning} Grey").starts_with("Put a comma")

    evening = "{hour}{minute_text}pm{dash}{end}"
    meant = times.Period { start: (hour % 12 + 12) * 60 + minute, end: 24 * 60 }
    expect read_layout("1", "{evening} Grey").blocks[0].period == meant
    expect read_free(evening) == [meant]
  }
}

test "whenever it starts, a saved period that ends at midnight is filled in so that it reads back" {
  backdrop = each("Grey", "PM white", "am grey", "Edited  by hand")
  for start in 0..times.minutes_per_day {
    period = times.Period { start, end: times.minutes_per_day }
    expect read_block(block_text(Block { period, backdrop })).period == period
    expect read_free(times.list_periods([period])) == [period]
  }
}

// Each way that a period may be written, whether or not it's clear and runs forward.
fn spellings_of(period: times.Period) -> List<Text> {
  twelve_hour = period.twelve_hour_text()
  [
    period.text(),
    twelve_hour,
    twelve_hour.replace("am", " A.M.").replace("pm", "\u{202f}PM"),
    twelve_hour.replace("am", "").replace("pm", ""),
    "{period.start / 60}-{period.end / 60 % 12 + 1}pm",
    "{period.end / 60}-{period.start / 60}",
  ]
}

test "a period anywhere in a backdrop's name is taken for a missing comma" (period: times.Period) {
  (before, after) = each(("Grey ", " White"), ("Light grey 2; ", ""), ("", " Off white"))
  dash = each("-", " – ", " TO ")
  for spelling in spellings_of(period) {
    block = "9-11 {before}{spelling.replace("-", dash)}{after}"
    expect layout_problem("30", "7-8 Blue, {block}")
      .starts_with("Put a comma between blocks. \"{block}\"")
  }
}

test "a saved name is allowed in any block and in any case, but not as part of a new one" {
  form = DayForm { slot_minutes: "30", blocks: "9-11 STUDIO 1-2, 13-14 studio 1-2" }
  expect form.layout(saved: ["Studio 1-2"]).backdrops() == ["STUDIO 1-2"]
  expect DayForm { ..form, blocks: "9-11 Studio 1-2 13-16 White" }.layout(saved: [
    "Studio 1-2",
  ]) fails Problem { .. }
}

test "numbers and dashes that aren't a period can be in a backdrop's name" {
  name = each("Grey 2", "Blue-grey", "Grey - 2", "2 to go", "Roll 25-30", "A1-2", "1 2", "9am grey")
  expect read_layout("30", "9-11 {name}").blocks[0].backdrop == name
}
