// A preview's warnings about people who share a name.
import system { FakeDisk }
import ../day { Booking, Day }
import ../desk { Desk }
import ../keys { clear, down, escape, join, up }
import ../layout { Name }
import ../samples { all_free, ann_and_bob, cy_waiting, grey_day, many_anns, request }
import ../times

with Fs, Disk, FileInfo, FileControl = FakeDisk.new()

test "a name that's already booked gets a warning, and isn't turned away" {
  var desk = Desk.new(ann_and_bob())
  expect desk.press("aANN\r\r9-10\r").contains("Someone with this name already has 09:00.")
  _ = desk.press("f")
  expect desk.booked() == "Ann 09:00, Bob 09:20, ANN 09:40"
}

test "the warning about a shared name covers booked and waiting people alike" {
  var desk = Desk.new(cy_waiting())
  (name, warning) = each(("BOB", "already has 09:20."), ("cy", "is waiting, as number 1."))
  keys = each("a{name}\r\r9-10\r", "a{name}\r\r14-15\r{join}", "e{clear}{name}\r\r\r")
  preview = desk.press(keys)
  expect preview.contains("Someone with this name {warning}") and preview.count("this name") == 1
}

test "taking back a cancellation warns of a shared name" {
  var desk = Desk.new(all_free(["Ann"]))
  preview = desk.press("xyaAnn\r\r9:40-10\rfu")
  expect preview.contains("Ann comes back at 09:00")
  expect preview.contains("Someone with this name already has 09:40.")
}

test "seating someone who has since been signed up afresh comes with a warning" {
  line: List<(Name, Str)> = [("Ann", "9-9:20"), ("Bob", "9-9:20")]
  var desk = Desk.new(grey_day("9-9:40", [("Zoe", "9-10")], line).confirm(0))
  _ = desk.press("aAnn\r\r9:20-9:40\rc{up}")
  if each(true, false) {
    preview = desk.press("x")
    expect preview.contains("seat at 09:00 Ann") and preview.contains("Another Ann has 09:20.")
    _ = desk.press("y")
    expect desk.booked() == "Ann 09:20 confirmed, Ann 09:00, Bob waiting"
  } else {
    _ = desk.press("lxy{escape}")
    preview = desk.press("x")
    expect preview.contains("seat at 09:00 Bob") and not preview.contains("Another")
  }
}

test "whoever is canceled isn't a namesake, and whoever still waits is one" {
  two = grey_day("9-9:20", [("Ann", "9-10")], [("Ann", "9-10")]).confirm(0)
  var desk = Desk.new(two)
  preview = desk.press("x")
  expect preview.contains("seat at 09:00 Ann") and not preview.contains("Another")

  desk = Desk.new(two.add_waiting(request("Ann", "Grey", "9-10")))
  expect desk.press("x").contains("Another Ann is waiting, as number 1.")
}

test "a signup is warned of just the first namesake who was booked, and the first who's waiting" {
  var desk = Desk.new(many_anns())
  preview = desk.press("aANN\r\r9-10\r")
  expect preview.contains("ANN gets 09:20") and not preview.contains("Another")
  expect preview.contains("Someone with this name already has 09:40.")
  expect preview.contains("Someone with this name is waiting, as number 2.")
  expect preview.count("this name") == 2
}

test "a seated person's namesakes come in the order that they were booked, and then the list's" {
  var desk = Desk.new(many_anns())
  var rest = desk.press("l{down}e\r\r{clear}9-10\r")
  expect rest.count("Another") == 3 and not rest.contains("this name")
  for line in [
    "Save Ann's details, with the Grey backdrop.",
    "seat at 09:20 Ann",
    "Another Ann has 09:40.",
    "Another Ann has 09:00.",
    "Another Ann is waiting, as number 2.",
  ] {
    rest = rest.cut_text(line).1 else panic("{line} is missing or out of order")
  }

  _ = desk.press("y")
  expect desk.app.notice
    == "Saved Ann's details. Seated Ann from the waiting list. Send new notes to Ann."
}

table Spelling | typed: Name {
  ann          | "Ann"
  loud_ann     | "ANN"
  bob          | "Bob"
  cy           | "Cy"
}

// Returns a warning for each pair of a seated person and someone else with their name.
fn namesake_warnings(seated: [Booking], after: Day) -> Set<Text> {
  var warnings = Set<Text>()
  for booking in seated {
    name = booking.request.name
    for other in after.bookings {
      if other != booking and other.request.name.equals_no_case_ascii(name) {
        warnings.add("Another {name} has {times.clock(other.start)}.")
      }
    }

    for position, other in after.waiting {
      if other.name.equals_no_case_ascii(name) {
        warnings.add("Another {name} is waiting, as number {position + 1}.")
      }
    }
  }

  warnings
}

test "whatever seats people, its preview gives just their namesakes, where those end up" (
  names: [Spelling; 6],
) {
  var desk = Desk.new(
    grey_day(
      "9-10",
      [(names[0].typed, "9-9:20"), (names[1].typed, "9:20-10")],
      [
        (names[2].typed, "14-15"),
        (names[3].typed, "9-9:20"),
        (names[4].typed, "10-11"),
        (names[5].typed, "10-11"),
      ],
    )
  )
  first = desk.press(
    each("x", "e\r\r{clear}9-9:40\r", "d\r\r\r{clear}9-11 Grey\r", "le\r\r{clear}9:20-9:40\r")
  )
  preview = desk.app.preview else panic("each of those changes fits")
  expected = namesake_warnings(preview.seated(), preview.after)
  expect not preview.seated().is_empty() and first.contains("Another") == not expected.is_empty()

  var shown = Set<Text>()
  for keys in ["", down.repeat(8)] {
    for line in desk.press(keys).lines() {
      if line.cut_text("Another").1 is some(rest) { shown.add("Another{rest.cut('.').0}.") }
    }
  }

  expect shown == expected
}

test "an edit that seats someone doesn't give a namesake's old place on the list" {
  (ahead, warning) = each(
    ("Ann", "Another Ann has 09:20."),
    ("Bob", "Someone with this name is waiting, as number 1."),
  )
  behind = if ahead == "Ann" { "Bob" } else { "Ann" }
  var desk = Desk.new(grey_day("9-10", [("Ann", "9-9:20")], [(ahead, "9-9:20"), (behind, "14-15")]))
  preview = desk.press("e\r\r{clear}9-9:40\r")
  expect preview.contains(warning) and preview.count("Another") + preview.count("this name") == 1
}

test "a waiting person isn't their own namesake, even if their edit seats someone ahead of them" {
  // Only an edited day.json leaves Bob waiting for a slot that's open.
  var desk = Desk.new(grey_day("9-10", [], [("Bob", "9-10"), ("Ann", each("14-15", "9-10"))]))
  preview = desk.press("l{down}e\r\r\r")
  expect preview.contains("seat at 09:00 Bob")
  expect not preview.contains("Another") and not preview.contains("this name")
}

test "a namesake is shown without scrolling, however many are seated ahead" {
  var before = all_free(["Ann"])
  for i in 0..12 {
    before = before.add_waiting(request("Waiter {i}", "Grey", "10-24"))
  }

  var desk = Desk.new(before.add_waiting(request("Ann", "Grey", "10-24")))
  preview = desk.press("d\r\r\r{clear}9-24 Grey\r")
  expect preview.contains("Another Ann has 09:00.") and preview.contains("y save")
}
