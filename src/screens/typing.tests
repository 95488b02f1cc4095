// Typing into the forms, and what they refuse.
import io
import system { FakeDisk }
import unicode
import ../day { Day, Request }
import ../desk { Desk }
import ../files
import ../keys { clear, escape, pasted, up }
import ../layout { Block, Layout, Name }
import ../printouts
import ../samples { all_free, ann_and_bob, day_of, grey_day, here, request }
import ../times { Period }

with Fs, Disk, FileInfo, FileControl = FakeDisk.new()

test "a new day is set up, and then its slots are listed" {
  var desk = Desk.new(none)
  expect desk.press("").contains("Set up the day")
  screen = desk.press("Acme\r12 March\r20\r9-10 Grey, 11-11:40 White\r")
  expect screen.contains("Acme 12 March") and screen.contains("0 of 5 slots booked")
  expect screen.contains("09:40-10:00 Grey open") and screen.contains("11:00-11:20 White open")
}

test "a form that's refused says why, and keeps what was typed" {
  var desk = Desk.new(none)
  expect desk.press("Acme\r\r20\r9-10\r").contains("Enter a backdrop for 09:00-10:00.")
  expect desk.press(" Grey\r").contains("0 of 3 slots booked")
}

test "Esc quits if there's no day yet, and q is just a letter in a form" {
  var desk = Desk.new(none)
  expect desk.press("q").contains("Company q") and not desk.session.has_quit()
  _ = desk.press(escape)
  expect desk.session.has_quit()
}

test "a signup needs a name and free times" {
  var desk = Desk.new(ann_and_bob())
  expect desk.press("a\r\r\r").contains("Enter a name.")
  expect desk.press("\tCy\r\r\r").contains("Enter when Cy is free")
  expect desk.press("1-3pm\r").contains("put am or pm on both times")
}

test "direction marks that come with a paste are ignored" {
  var desk = Desk.new(all_free([]))
  _ = desk.press("a" + pasted("\u{202a}Ann Lee\u{202c}") + "\r\r" + pasted("\u{200e}9-10") + "\rf")
  expect files.load(".") == all_free(["Ann Lee"])
  expect io.read_text("notes/0900-ann-lee.txt") == printouts.notes(all_free(["Ann Lee"]))[0].text

  _ = desk.press("a" + pasted("דנה\u{200f}") + "\r\r9-10\rf")
  expect desk.app.day == all_free(["Ann Lee", "דנה"])
  expect desk.press("a" + pasted("\u{200f}") + "\r\r9-10\r").contains("Enter a name.")
}

test "someone who's free 1-3 is asked which half of the day, and isn't turned away" {
  var desk = Desk.new(none)
  _ = desk.press("Acme\r\r30\r9-10 Grey, 13-15 Grey\raAnn\r\r9-10\rcaBob\r\r9-10\rc")
  before = copy Fs.files
  refusal = desk.press("aCy\r\r9-10, 1-3\r")
  expect refusal.contains(`"1-3"`) and not refusal.contains("No room")
  expect refusal.contains("Name Cy") and refusal.contains("Free 9-10, 1-3")
  expect desk.booked() == "Ann 09:00 confirmed, Bob 09:30 confirmed" and Fs.files == before

  preview = desk.press("{clear}9-10, 1pm-3pm\r")
  expect preview.contains("Cy gets 13:00") and preview.contains("Nobody has to move.")
}

test "a block of 1-4 isn't put at night" {
  var desk = Desk.new(none)
  refusal = desk.press("Acme\r\r30\r9-12 Grey, 1-4 White\r")
  expect refusal.contains(`"1-4" could be`) and refusal.contains("Blocks 9-12 Grey, 1-4 White")
  expect Fs.files.is_empty()
  expect desk.press("{clear}9-12 Grey, 13-16 White\r").contains("0 of 12 slots booked")
}

test "an early morning needs a zero or am, and is filled in so that it's accepted" {
  var desk = Desk.new(none)
  expect desk.press("Acme\r\r30\r6:30-8 Grey\r").contains(`"6:30-8" could be`)
  expect desk.press("{clear}06:30-8 Grey\r").contains("0 of 3 slots booked")
  _ = desk.press("aAnn\r\r6am-7am\rfaBob\r\r7-8\rf{up}")
  expect desk.booked() == "Ann 06:30, Bob 07:00" and desk.app.selected_booking() == 0

  before = desk.app.day
  expect desk.press(each("e\r\r\r", "d\r\r\r\r")).contains("Nobody has to move.")
  expect not desk.press("y").contains("Preview") and desk.app.day == before
}

test "someone who's free until 12am is asked if that's noon, and isn't offered the afternoon" {
  var desk = Desk.new(grey_day("13-14", [], []))
  typed = each("9am-12am", "11:30am-12:00am", "12am-12am")
  expect desk.press("aAnn\r\r{typed}\r").contains("Free {typed}") and desk.app.preview is none
  expect desk.app.problem.contains("12pm for noon")
  expect desk.app.problem.contains("9-24 to run until midnight")
  expect desk.press("{clear}9am-12pm\r").contains("No room for Ann.")
  expect desk.press("{clear}9-24\r").contains("Ann gets 13:00")
}

test "a block can run until 12am from the evening, but not from the morning" {
  var desk = Desk.new(none)
  expect desk.press("Acme\r\r20\r9am-12am Grey\r").contains("12pm for noon") and Fs.files.is_empty()
  expect desk.press("{clear}10pm-12am Grey\r").contains("0 of 6 slots booked")
}

test "a day that was saved with the block 9am-12am PM white opens, and d leaves it the same" {
  saved = day_of(20, [("9-24", "PM white")])
  files.save(here(), saved)
  var desk = Desk.new(files.load("."))
  expect desk.press("").contains("0 of 45 slots booked")
  expect desk.press("d\r\r\r\ry").contains("The day is changed.") and files.load(".") == saved
}

test "a missing comma doesn't swallow a block" {
  typed = each(
    "9-11 Grey 13-16 White",
    "9-11 Grey 1-4 White",
    "9-11 Grey 12-3 White",
    "9-11 Grey; 1 pm to 4 pm White",
  )
  var desk = Desk.new(none)
  refusal = desk.press("Acme\r\r30\r{typed}\r")
  expect refusal.contains("Put a comma between blocks.") and refusal.contains("\"{typed}\"")
  expect refusal.contains("Company Acme") and refusal.contains("Blocks {typed}")
  expect Fs.files.is_empty()

  expect desk.press("{clear}9-11 Grey 2, 11-12 Blue-grey\r").contains("0 of 6 slots booked")
  expect desk.app.current().layout.backdrops() == ["Grey 2", "Blue-grey"]
}

test "a saved backdrop can have a period in its name, and a new one can't" {
  saved = day_of(30, [("9-11", "Studio 1-2")])
  files.save(here(), saved.sign_up(request("Ann", "Studio 1-2", "9-11")))
  var desk = Desk.new(files.load("."))
  expect desk.press("d\r{clear}Room 5\r\r\ry").contains("Acme Room 5")
  expect desk.booked() == "Ann 09:00"

  before = copy Fs.files
  expect desk.press("d\r\r\r, 13-14 Studio 3-4\r").contains(`blocks. "13-14 Studio 3-4"`)
  expect desk.app.preview is none and Fs.files == before
}

test "whatever e and d fill in for a saved day is accepted, and means that day" (
  period: Period,
  free: List<Period>,
  rest: Name,
  is_booked: Bool,
) {
  // Any words without a comma could once be saved as a backdrop's name.
  first = each("Grey", "Studio 1-2", "pm 13-16", "1 pm to 4 pm")
  backdrop: Name = unicode.words("{first} {rest.replace(",", "")}").join(" ")
  var saved = Day.new(ann_and_bob().heading, Layout.new(period.end - period.start, [
    Block { period, backdrop },
  ]))
  if is_booked {
    saved = saved.sign_up(Request { name: "Ann", backdrop, free: free + [period] })
  }

  files.save(here(), saved)
  var desk = Desk.new(files.load("."))
  _ = desk.press("d\r\r\r\r")
  expect desk.app.preview is some(plan) and plan.after == saved
  if is_booked {
    _ = desk.press("ye\r\r\r")
    expect desk.app.preview is some(revision) and revision.after == saved
  }
}

test "a form lists its keys in every field" {
  var desk = Desk.new(ann_and_bob())
  expect desk.press("a").contains("enter next shift-tab previous escape back")
  expect desk.press("\r").contains("enter next shift-tab previous ↑↓ choose escape back")
  expect desk.press("\r").contains("enter done")
}
