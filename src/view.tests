// The main screen: the running order, its keys and the notice. The dialogs are tested in screens/.
import system { FakeDisk }
import ./desk { Desk }
import ./keys { clear, down }
import ./printouts
import ./samples { ann_and_bob, queue_of, three_waiting }

with Fs, Disk, FileInfo, FileControl = FakeDisk.new()

test "the running order shows who is in each slot" {
  var desk = Desk.new(ann_and_bob().confirm(1))
  screen = desk.press("")
  expect screen.contains("2 of 5 slots booked, 1 confirmed")
  expect screen.contains("09:00-09:20 Grey Ann flexible 09:00-09:40")
  expect screen.contains("09:20-09:40 Grey Bob confirmed 09:20-10:00")
}

test "all of the main screen's keys are listed at once" {
  Fs.denied = ["./notes"]
  var desk = Desk.new(three_waiting())
  screen = desk.press("").replace("\n", " ")  // They wrap.
  for help in ["a add", "c confirm", "l list", "w write files", "q quit"] {
    expect screen.contains(help)
  }
}

test "the row of keys fits 80 columns with u in it" {
  var desk = Desk.new(three_waiting())
  expect desk.press("{down}xy").lines().last()
    == "a add e edit c confirm x cancel u undo d change the day l list q quit"
}

// Scrolls through the notice, and returns all that was shown below the running order.
fn Desk.read_notice(edit self) -> Text {
  var seen = ""
  for key in ["\t", down, down, down, down, down, down, "\t"] {
    seen.add(@press(key).cut_text("╯").1 else panic("the running order has a border"))
  }

  seen
}

test "the last of twenty people who moved can be found in the notice" {
  var desk = Desk.new(queue_of(20))
  _ = desk.press("aCy\r\r0-1\rf")
  expect desk.read_notice().contains("Alexandra-Smith-19.")
}

test "the arrows select a slot again after a long notice is replaced" {
  var desk = Desk.new(queue_of(20))
  expect desk.press("aCy\r\r0-1\rf").contains("Press Tab")
  expect desk.press("\t{down}cy").contains("Cy has 00:00, and is confirmed.")
  _ = desk.press(down)
  expect desk.app.selected == 1
}

test "a new room means a new note for everyone, and not just whoever moves" {
  var desk = Desk.new(ann_and_bob().confirm(0))
  expect desk.press("d\r{clear}Room 5\r\r{clear}9-9:20 Grey, 9:40-10 Grey\ry")
    .contains("Send new notes to everyone.")
}

type QueueSize = Int where 2 <= it <= 23

test "the notice names everyone whose note has changed" (people: QueueSize) {
  before = queue_of(people)
  var desk = Desk.new(before)
  _ = desk.press(
    each(
      "aCy\r\r0-1\rf",
      "e\r\r{clear}01-2\ry",
      "cy",
      "d\r\r\r{clear}01-24 Grey\ry",
      "d\r\r{clear}30\r\ry",
      "d\r{clear}Room 5\r\r\ry",
      "d Ltd\r\r\r\ry",
    )
  )
  notice = desk.read_notice()
  after = desk.app.current()
  expect after != before
  sent = printouts.notes(before)
  changed = printouts.notes(after).map(note => not sent.has(note))
  for i, booking in after.bookings {
    expect changed[i] == (notice.contains("everyone") or notice.contains(booking.request.name))
  }
}
