// Seating people from the waiting list, as part of another change.
import io
import system { FakeDisk }
import ../desk { Desk }
import ../files
import ../keys { clear, down, escape }
import ../layout { Name }
import ../samples {
  ann_and_bob, cy_waiting, grey_day, here, layout_of, queue_of, request, three_waiting,
}

with Fs, Disk, FileInfo, FileControl = FakeDisk.new()

test "a cancellation seats the first person who fits, in the same preview and save" {
  files.save(here(), three_waiting())
  var desk = Desk.new(three_waiting())
  before = copy Fs.files
  preview = desk.press("{down}x")
  expect preview.contains("Cancel Bob's") and not preview.contains("nobody else moves")
  expect preview.contains("1 person comes off the waiting list, and 1 flexible person moves:")
  expect preview.contains("seat at 09:00 Eve") and preview.contains("09:00 → 09:20 Ann")
  _ = desk.press(escape)
  expect Fs.files == before and desk.app.day == three_waiting()

  _ = desk.press("xy")
  expect desk.booked() == "Ann 09:20, Cy 09:40 confirmed, Eve 09:00, Dee waiting, Fay waiting"
  expect desk.app.notice
    == "Canceled Bob's appointment. Seated Eve from the waiting list. Send new notes to Eve, Ann."
  expect io.list_names("notes") == ["0900-eve.txt", "0920-ann.txt", "0940-cy.txt"]
  expect files.load(".") == desk.app.day
}

test "a cancellation that helps nobody on the list moves nobody" {
  var desk = Desk.new(cy_waiting())
  expect desk.press("x").contains("Their note is deleted, and nobody else moves.")
  _ = desk.press("y")
  expect desk.booked() == "Bob 09:20, Cy waiting"
    and desk.app.notice == "Canceled Ann's appointment."
}

test "someone who's just been edited moves for a waiting person, unless they're confirmed" {
  before = grey_day("9-10", [("Ann", "9-9:20")], [("Bob", "9-9:20")])
  var desk = Desk.new(before)
  preview = desk.press("e\r\r{clear}9-9:40\r")
  expect preview.contains("Ann gets 09:20") and preview.contains("09:00 → 09:20 Ann")
  expect preview.contains("seat at 09:00 Bob")
  expect desk.press("y").contains("Ann has 09:20") and desk.booked() == "Ann 09:20, Bob 09:00"

  desk = Desk.new(before.confirm(0))
  expect desk.press("e\r\r{clear}9-9:40\r").contains("Nobody has to move.")
  _ = desk.press("y")
  expect desk.booked() == "Ann 09:00 confirmed, Bob waiting"
}

test "someone who moves for an edit and again for the list has one move" {
  var desk = Desk.new(grey_day("9-10", [("Ann", "9-9:20"), ("Bob", "9-10")], [("Cy", "9-9:20")]))
  preview = desk.press("e\r\r{clear}9:20-9:40\r")
  expect preview.contains("seat at 09:00 Cy") and preview.count("→") == 2
  expect preview.contains("09:00 → 09:20 Ann") and preview.contains("09:20 → 09:40 Bob")
}

test "a longer day shows those that it seats at their final times, and not as moves" {
  line: List<(Name, Str)> = [("Bob", "9-10"), ("Cy", "9:20-9:40"), ("Dee", "all day")]
  var desk = Desk.new(grey_day("9-9:20", [("Ann", "9-10")], line).confirm(0))
  preview = desk.press("d\r\r\r{clear}9-10 Grey\r")
  expect preview.contains("Nobody has to move. 2 people come off") and not preview.contains("→")
  expect preview.contains("seat at 09:40 Bob") and preview.contains("seat at 09:20 Cy")
  _ = desk.press("y")
  expect desk.booked() == "Ann 09:00 confirmed, Bob 09:40, Cy 09:20, Dee waiting"
}

test "when everyone's note changes, the notice still names who was seated and who moved" {
  var desk = Desk.new(grey_day("9-10", [("Ann", "9-9:20")], [("Bob", "9-9:10")]))
  _ = desk.press("d\r\r{clear}10\r\ry")
  expect desk.app.notice.ends_with(
    "Seated Bob from the waiting list. Send new notes to everyone, including Bob, Ann."
  )
}

test "a preview scrolls through many who are seated and many who move" {
  var before = queue_of(12).replan(ann_and_bob().heading, layout_of(60, [("0-12", "Grey")]))
  for i in 0..12 {
    before = before.add_waiting(request("Waiter {i}", "Grey", if i == 0 { "0-1" } else { "0-24" }))
  }

  var desk = Desk.new(before)
  preview = desk.press("d\r\r\r{clear}0-24 Grey\r")
  expect preview.contains("seat at 00:00 Waiter 0") and preview.contains("y save")
  expect desk.press(down.repeat(8)).contains("seat at 23:00 Waiter 11")
  expect desk.press(down.repeat(8)).contains("11:00 → 12:00 Alexandra-Smith-11")
}
