// Signing up, confirming, canceling, editing and changing the day.
import io
import system { FakeDisk }
import ../desk { Desk }
import ../keys { clear, down, escape, join }
import ../samples { all_free, ann_and_bob, grey_day, queue_of }

with Fs, Disk, FileInfo, FileControl = FakeDisk.new()

test "a chain is previewed, and made only once it's accepted" {
  var desk = Desk.new(ann_and_bob())
  preview = desk.press("aCy\r\r9-9:20\r")
  expect preview.contains("Cy gets 09:00, with the Grey backdrop.")
  expect preview.contains("09:00 → 09:20 Ann") and preview.contains("09:20 → 09:40 Bob")
  expect desk.press("\r\r").contains("Preview") and desk.booked() == "Ann 09:00, Bob 09:20"

  expect desk.press("f").contains("Cy has 09:00, and is flexible. Send new notes to Ann, Bob.")
  expect desk.booked() == "Ann 09:20, Bob 09:40, Cy 09:00"
}

test "a newcomer picks a backdrop, and can be confirmed at once" {
  var desk = Desk.new(ann_and_bob())
  expect desk.press("aCy\r{down}").contains("(•) White, open 11:00-11:40")
  expect desk.press("\rall day\r").contains("Nobody has to move.")
  _ = desk.press("c")
  expect desk.booked() == "Ann 09:00, Bob 09:20, Cy 11:00 confirmed" and desk.app.selected == 3
}

test "Esc goes back to the form as it was typed, and then to the day as it was" {
  var desk = Desk.new(ann_and_bob())
  _ = desk.press("aCy\r\r9-9:20\r")
  expect desk.press(escape).contains("Free 9-9:20")
  expect not desk.press(escape).contains("Cy") and desk.app.day == ann_and_bob()
}

test "someone who's turned away can offer other times" {
  var desk = Desk.new(ann_and_bob().confirm(1))
  expect desk.press("aCy\r\r9-9:20\r").contains("No room for Cy.")
  expect desk.press(", 9:40-10\r").contains("Cy gets 09:40")
}

test "a long chain scrolls in its preview, and everyone in it is named afterward" {
  var desk = Desk.new(queue_of(15, "Person "))
  preview = desk.press("aCy\r\r0-1\r")
  expect preview.contains("15 flexible people move") and preview.contains("f book as flexible")
  expect desk.press(down.repeat(10)).contains("14:00 → 15:00 Person 14")
  expect desk.press("f").contains("Person 14.")
}

test "the selected person is confirmed after a yes" {
  var desk = Desk.new(ann_and_bob())
  expect desk.press("{down}c").contains("Confirm Bob at 09:20?")
  _ = desk.press(escape)
  expect desk.booked() == "Ann 09:00, Bob 09:20"

  expect desk.press("cy").contains("Bob has 09:20, and is confirmed.")
  expect desk.booked() == "Ann 09:00, Bob 09:20 confirmed"
  expect io.read_text("notes/0920-bob.txt").contains("won't move")
}

test "a canceled appointment loses its slot and its note" {
  var desk = Desk.new(ann_and_bob().confirm(0))
  expect desk.press("x").contains("Cancel Ann's confirmed appointment at 09:00?")
  expect desk.press("y").contains("Canceled Ann's appointment.") and desk.booked() == "Bob 09:20"
  expect io.list_names("notes") == ["0920-bob.txt"]
}

test "an open slot can't be confirmed or canceled" {
  var desk = Desk.new(ann_and_bob())
  _ = desk.press("{down}{down}cyxy")
  expect desk.app.day == ann_and_bob()
}

test "new free times can swap two people" {
  var desk = Desk.new(ann_and_bob())
  expect desk.press("{down}e").contains("Free 09:20-10:00")
  preview = desk.press("\r\r{clear}9-9:20\r")
  expect preview.contains("09:20 → 09:00 Bob") and preview.contains("09:00 → 09:20 Ann")
  _ = desk.press("y")
  expect desk.booked() == "Ann 09:20, Bob 09:00" and desk.app.selected == 0
}

test "an edit that there's no room for keeps the old appointment" {
  var desk = Desk.new(ann_and_bob().confirm(0))
  expect desk.press("e\r\r{clear}9:40-10\r").contains("Ann is confirmed at 09:00")
  _ = desk.press(escape)
  expect desk.press("{down}e\r\r{clear}9-9:20\r").contains("No room for Bob.")
  expect desk.app.day == ann_and_bob().confirm(0)
}

test "a change to the day is previewed with its moves" {
  var desk = Desk.new(ann_and_bob())
  expect desk.press("d").contains("09:00-10:00 Grey, 11:00-11:40 White")
  preview = desk.press("\r\r\r{clear}9:20-10 grey\r")
  expect preview.contains("2 slots of 20 minutes") and preview.contains("09:00 → 09:20 Ann")
  expect desk.press("y").contains("2 of 2 slots booked") and desk.booked() == "Ann 09:20, Bob 09:40"
}

test "a change to the day that would cost someone their appointment is refused" {
  var desk = Desk.new(ann_and_bob().confirm(0))
  expect desk.press("d\r\r\r{clear}9:20-10 Grey\r").contains("Ann is confirmed at 09:00")
  expect desk.press("{clear}9-9:20 Grey\r").contains("That leaves no room for Bob")
  expect desk.app.day == ann_and_bob().confirm(0)
}

test "a refused change to the day says whether the slots would be taken, or gone" {
  var desk = Desk.new(all_free(["Ann", "Bob"]))
  _ = desk.press("d\r\r\r{clear}9-9:20 Grey\r")
  expect desk.app.problem
    == "That leaves no room for Bob, who needs Grey in 09:00-10:00. Those slots would all be needed by others."
  _ = desk.press("{clear}9-10 White\r")
  expect desk.app.problem
    == "That leaves no room for Ann, who needs Grey in 09:00-10:00. No such slot would be left."
}

test "a new slot length comes with a warning" {
  var desk = Desk.new(ann_and_bob())
  expect desk.press("d\r\r{clear}10\r\r").contains("This changes everyone's note.")
}

test "joining the list leaves the selection alone, and a change to the day selects its first slot" {
  var desk = Desk.new(all_free([]))
  _ = desk.press("aAnn\r\r9-10\rfaBob\r\r9-10\rfaCy\r\r9-10\rf")
  expect desk.press("aDee\r\r14-15\r{join}y").contains("Dee is waiting")
  expect desk.press("c").contains("Confirm Cy at 09:40?")
  _ = desk.press(escape)
  expect desk.press("d\r\r\r\ryc").contains("Confirm Ann at 09:00?")
}

test "a backdrop keeps its spelling until nobody has chosen it" {
  var desk = Desk.new(grey_day("9-10", [("Ann", "9-9:20")], [("Bob", "9-9:20")]).confirm(0))
  respell = "d\r\r\r{clear}9-10 GREY\ry"
  screen = desk.press(respell)
  expect screen.contains("The day is changed.") and screen.count("Grey") == 3

  _ = desk.press("lxy{escape}")
  expect desk.press("xy{respell}").count("GREY") == 3
}
