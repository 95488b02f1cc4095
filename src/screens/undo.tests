// Taking back a cancellation.
import io
import system { FakeDisk }
import ../desk { Desk }
import ../files
import ../keys { clear, down, escape }
import ../samples { all_free, ann_confirmed }

with Fs, Disk, FileInfo, FileControl = FakeDisk.new()

test "u takes back just the last cancellation, and only once" {
  var desk = Desk.new(all_free(["Ann", "Bob"]).confirm(1))
  note = io.read_text("notes/0920-bob.txt")
  expect not desk.press("u").contains("undo") and not desk.app.has_dialog()
  expect desk.press("xy{down}xy{down}").contains("u undo")
  expect desk.press("u").contains("Bob comes back at 09:20, confirmed, with the Grey backdrop.")

  screen = desk.press("y")
  expect screen.contains("Bob is back at 09:20, and is confirmed. Send new notes to Bob.")
  expect desk.app.selected == 1 and not screen.contains("undo")
  expect io.list_names("notes") == ["0920-bob.txt"] and io.read_text("notes/0920-bob.txt") == note
  expect desk.press("uy") == screen and desk.booked() == "Bob 09:20 confirmed"
}

test "Esc leaves a cancellation on offer, and whoever is brought back is in the next run" {
  var desk = Desk.new(all_free(["Ann"]))
  _ = desk.press("xy")
  before = copy Fs.files
  expect desk.press("u{escape}").contains("u undo") and Fs.files == before
  expect desk.press("uy").contains("09:00-09:20 Grey Ann flexible 09:00-10:00")
  expect files.load(".") == all_free(["Ann"])
}

test "a cancellation stays on offer through other changes" {
  var desk = Desk.new(all_free(["Ann", "Bob"]).confirm(0))
  _ = desk.press("{down}xyaCy\r\r9:40-10\rfd{clear}Apex\r\r\r\ryuy")
  expect desk.booked() == "Ann 09:00 confirmed, Cy 09:40, Bob 09:20"
  expect io.read_text("notes/0920-bob.txt").contains("Apex")
}

test "u does nothing in the list, and taking someone off that isn't a cancellation" {
  var desk = Desk.new(ann_confirmed([("Bob", "14-15"), ("Cy", "14-15")]))
  list = desk.press("xylxy")
  expect not list.contains("undo") and desk.press("u") == list
  _ = desk.press(escape)
  _ = desk.press("uy")
  expect desk.booked() == "Ann 09:00 confirmed, Cy waiting"
}

test "a cancellation that's given up replaces nothing, and the next run offers nothing" {
  var desk = Desk.new(all_free(["Ann", "Bob"]))
  _ = desk.press("xy{down}x{escape}")
  expect desk.press("u").contains("Ann comes back at 09:00")

  desk = Desk.new(files.load("."))
  expect not desk.press("uy").contains("undo") and desk.booked() == "Bob 09:20"
}

test "whoever has taken a canceled time moves, and is named for a new note" {
  var desk = Desk.new(ann_confirmed())
  preview = desk.press("xyaBob\r\r9-10\rfu")
  expect preview.contains("Ann comes back at 09:00") and preview.contains("09:00 → 09:20 Bob")
  expect desk.press("y").contains("Send new notes to Ann, Bob.")
  expect io.list_names("notes") == ["0900-ann.txt", "0920-bob.txt"]
}

test "a flexible person who can't have their old time is offered another, with a warning" {
  var desk = Desk.new(all_free(["Ann"]))
  preview = desk.press("xyaBob\r\r9-10\rcu")
  expect preview.contains("Ann comes back at 09:20, flexible")
  expect preview.contains("That isn't the time that they had. Bob now has 09:00, and is")
  _ = desk.press("y")
  expect desk.booked() == "Bob 09:00 confirmed, Ann 09:20" and desk.app.selected == 1
}

test "whoever a cancellation seated keeps their slot, and u can be tried again once it's free" {
  var desk = Desk.new(ann_confirmed([("Bob", "9-9:20")]))
  screen = desk.press("xy")
  before = copy Fs.files
  refusal = desk.press("u")
  expect refusal.contains("Can't bring back Ann") and refusal.contains("has nowhere else to go")
  expect desk.app.undo_refusal is some(reason) and reason.contains("Bob now has 09:00")
  expect not refusal.contains("enter") and desk.press("yxq") == refusal
  expect desk.press(escape) == screen and Fs.files == before

  _ = desk.press("e\r\r{clear}9-10\ryuy")
  expect desk.booked() == "Bob 09:20, Ann 09:00 confirmed"
}

test "someone comes back to their backdrop, though it has changed case since" {
  var desk = Desk.new(each(all_free(["Ann"]), ann_confirmed()))
  preview = desk.press("xyd\r\r\r{clear}8-9 White, 9-10 GREY\ryu")
  expect preview.contains("Ann comes back at 09:00") and preview.contains("with the GREY backdrop")
  _ = desk.press("y")
  expect io.read_text("notes/0900-ann.txt").contains("Backdrop: GREY")
}

test "an undo is used up once it's saved, even if its note can't be written yet" {
  var desk = Desk.new(all_free(["Ann"]))
  Fs.denied = ["./notes"]
  screen = desk.press("xyuy")
  expect screen.contains("out of date") and not screen.contains("undo")

  Fs.denied = []
  _ = desk.press("uyw")
  expect desk.booked() == "Ann 09:00" and io.list_names("notes") == ["0900-ann.txt"]
}
