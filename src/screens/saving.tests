// A change that can't be saved. Crashes and a moved folder are in main.tests.
import io
import system { FakeDisk }
import ../app { App }
import ../desk { Desk }
import ../files { sync_after_rename, vital_steps }
import ../forms { DayForm }
import ../keys { accepted, down, escape, fitting_changes }
import ../samples { all_free, ann_and_bob, here, summary }

with Fs, Disk, FileInfo, FileControl = FakeDisk.new()

test "a change that can't be saved isn't made, and can be tried again" {
  var desk = Desk.new(ann_and_bob())
  Fs.free_bytes = 0
  expect desk.press("aCy\r\r9-9:20\rf").contains("Couldn't save") and desk.app.day == ann_and_bob()

  Fs.free_bytes = 1 << 20
  expect desk.press("f").contains("Cy has 09:00") and files.load(".") == desk.app.day
}

test "a change that couldn't be saved and was given up isn't saved with the next one" {
  var desk = Desk.new(ann_and_bob())
  Fs.free_bytes = 0
  expect desk.press("xy").contains("Couldn't save")
  _ = desk.press(escape)

  Fs.free_bytes = 1 << 20
  _ = desk.press("{down}cy")
  expect files.load(".") == ann_and_bob().confirm(1)
}

test "a full disk leaves day.json as it was, so there's no warning about it" {
  var desk = Desk.new(ann_and_bob())
  files.save(here(), ann_and_bob())
  Fs.free_bytes = 0
  expect desk.press("xy").contains("Couldn't save") and not desk.press(escape).contains("day.json")
}

test "a cancellation whose save failed at its very end isn't found by the next run" {
  var desk = Desk.new(ann_and_bob().confirm(0))
  files.save(here(), desk.app.current())

  Fs.failing_changes = [sync_after_rename]
  expect desk.press("xy").contains("Couldn't save")
  _ = desk.press(escape)
  expect files.load(".").map(found => summary(found)) == "Ann 09:00 confirmed, Bob 09:20"
}

test "wherever a save fails, the folder has the day that's shown, or the screen warns of it" {
  var desk = Desk.new(ann_and_bob())
  files.save(here(), ann_and_bob())

  keeps_failing = each(false, true)
  Fs.failing_changes = [each(0..8)]
  if keeps_failing { Fs.failing_changes = Fs.failing_changes + List.filled(20, 0) }
  _ = desk.press(accepted(each(fitting_changes)))
  _ = desk.press(escape)  // A preview may have a form behind it.
  if desk.press(escape).contains("day.json may have a change that wasn't made") {
    expect keeps_failing
  } else {
    expect files.load(".") == desk.app.day
  }

  Fs.failing_changes = []
  expect not desk.press("w").contains("day.json") and files.load(".") == desk.app.day
}

test "a failed first setup, and then a power cut, never leave printouts without day.json" {
  notes_is = each("missing", "a folder", "a file")
  if notes_is == "a folder" { io.make_folders("notes") }
  if notes_is == "a file" { io.save("notes", "Book the room") }

  var app = App.new(here(), none)
  app.form = :day(DayForm { title: "Acme", slot_minutes: "20", blocks: "9-10 Grey" })
  Fs.failing_changes = [each(0..8)]
  app.submit()

  // The setup is tried again, or else the next run opens whatever it left.
  left = files.load(".")
  Fs.power_loss_after = each(0..14)
  if app.day is none and each(false, true) { app.submit() } else { _ = App.new(app.folder, left) }
  Disk.restart(each(0..12))
  expect files.load(".") is not none or not files.has_printouts(".")
}

test "an undo that can't be saved stays open, and then brings the person back once" {
  var desk = Desk.new(all_free(["Ann"]))
  _ = desk.press("xyu")
  Fs.failing_changes = [each(vital_steps)]
  screen = desk.press("y")
  expect screen.contains("Couldn't save") and screen.contains("Ann comes back at 09:00")
  expect screen.contains("09:00-09:20 Grey open") and files.load(".") == all_free([])

  if each(false, true) {
    expect desk.press(escape).contains("u undo") and desk.press("u").contains("Ann comes back")
  }

  expect desk.press("y").contains("Ann is back") and not desk.press("yuy").contains("undo")
  expect desk.booked() == "Ann 09:00" and files.load(".") == desk.app.day
}

test "a cancellation that can't be saved leaves the one before it on offer" {
  var desk = Desk.new(all_free(["Ann", "Bob"]))
  _ = desk.press("xy{down}x")
  Fs.failing_changes = [each(vital_steps)]
  expect desk.press("y").contains("Couldn't save")
  _ = desk.press(escape)
  _ = desk.press("uy")
  expect desk.booked() == "Bob 09:20, Ann 09:00"
}
