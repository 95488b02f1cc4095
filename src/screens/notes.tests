// Keeping notes/ in line with the day, and naming the stray notes that go.
import io
import system { FakeDisk }
import unicode
import ../day { Request }
import ../desk { Desk }
import ../files
import ../keys { FittingChange, accepted }
import ../layout { Name }
import ../printouts
import ../samples { all_free, ann_and_bob, ann_confirmed, day_of, three_waiting }
import ../times { Period }

with Fs, Disk, FileInfo, FileControl = FakeDisk.new()

test "notes that can't be written are flagged until they have been" {
  var desk = Desk.new(ann_and_bob())
  Fs.denied = ["./notes/0940-cy.txt"]
  expect desk.press("aCy\r\r9-10\rf").contains("notes are out of date")
  expect files.load(".") == desk.app.day and desk.press("w").contains("out of date")

  Fs.denied = []
  expect not desk.press("w").contains("out of date") and io.exists("notes/0940-cy.txt")
}

test "a note that was given a greeting goes when its owner moves" {
  var desk = Desk.new(ann_and_bob())
  io.save("notes/0900-ann.txt", "Hi Ann,\n" + io.read_text("notes/0900-ann.txt"))
  _ = desk.press("aCy\r\r9-9:20\rf")
  expect io.list_names("notes") == ["0900-cy.txt", "0920-ann.txt", "0940-bob.txt"]
}

test "whatever was written over the notes, a change leaves just the day's own" (
  change: FittingChange,
  scribble: List<u8>,
  needs_retry: Bool,
) {
  var desk = Desk.new(ann_and_bob())
  for name in io.list_names("notes") { io.save("notes/{name}", scribble) }

  if needs_retry { Fs.denied = ["./notes"] }
  expect desk.press(accepted(change)).contains("out of date") == needs_retry
  Fs.denied = []
  expect not desk.press("w").contains("out of date")

  notes = printouts.notes(desk.app.current())
  expect io.list_names("notes") == notes.map(note => note.file_name).sorted()
  for note in notes { expect io.read_text("notes/{note.file_name}") == note.text }
}

test "a note that was made by hand is named when a change deletes it" {
  var desk = Desk.new(ann_confirmed())
  note = io.read_text("notes/0900-ann.txt").replace("Ann", "Dana")
  io.save("notes/1200-dana.txt", note.replace("09:00-09:20", "12:00-12:20"))
  expect desk.press("aBob\r\r9-10\rc")
    .contains("Bob has 09:20, and is confirmed. Dana's note for 12:00 was deleted")
  _ = desk.press("xy")
  expect desk.app.notice == "Canceled Bob's appointment."
}

test "several notes are named in one sentence, even if an editor has changed their line ends" {
  for note in printouts.notes(three_waiting()) {
    Fs.write_file("notes/{note.file_name}", note.text.replace("\n", "\r\n"))
  }

  expect Desk.new(all_free([])).app.notice
    == "Ann's note for 09:00, Bob's note for 09:20 and Cy's note for 09:40 were deleted, as the saved day has no such appointments."
}

test "a note whose file name was respelled isn't said to have no appointment" {
  current = all_free(["Zo\u{eb}"])
  Fs.write_file("notes/0900-zoe\u{308}.txt", printouts.notes(current)[0].text)
  expect Desk.new(current).app.notice == "" and io.list_names("notes") == ["0900-zo\u{eb}.txt"]
}

type Start = Int where 0 <= it < times.minutes_per_day

// Writes a note that the day doesn't have, and returns its file's name.
fn plant_stray(name: Name, start: Start) -> Text {
  person = Request { name, backdrop: "Grey", free: [Period { start, end: start + 1 }] }
  other_day = day_of(1, [("0-24", "Grey")]).sign_up(person)
  note = printouts.notes(other_day)[0]
  Fs.write_file("notes/{note.file_name}", note.text)
  note.file_name
}

// Each thing that puts the notes right.
type Occasion = start | first_setup | change(FittingChange) | retry(FittingChange)

// Leaves each stray note just before the occasion, at which the disk may fail. The notice has
// to name each that's gone, once, and no other.
fn check_strays(strays: [(Name, Start)], occasion: Occasion, failing_changes: [Int]) {
  var desk = Desk.new(if occasion is :first_setup { none } else { ann_and_bob() })
  if occasion is :retry(change) {
    Fs.denied = ["./notes"]
    _ = desk.press(accepted(change))
    Fs.denied = []
  }

  var mentions = Map<Text, Text>()
  for i, (rest, start) in strays {
    name: Name = unicode.words("Stray {i} {rest.replace("'", "")}").join(" ")
    mentions[plant_stray(name, start)] = "{name}'s note for {times.clock(start)}"
  }

  Fs.failing_changes = failing_changes
  if occasion is :start { desk = Desk.new(ann_and_bob()) }
  typed = match occasion {
    :start => ""
    :first_setup => "Acme\r\r20\r9-10 Grey\r"
    :change(change) => accepted(change)
    :retry(_) => "w"
  }

  for keys in [typed, "w"] {
    _ = desk.press(keys)
    for file_name, mention in mentions {
      expect desk.app.notice.count(mention) == Int(not Fs.files.has("notes/{file_name}"))
    }

    gone = mentions.keys().count(file_name => not Fs.files.has("notes/{file_name}"))
    expect desk.app.notice.count("'s note for") == gone
    if failing_changes.is_empty() { expect gone == strays.size }
  }
}

test "whenever notes go that no change accounts for, the notice names just those" (
  strays: List<(Name, Start)>,
  occasion: Occasion,
) {
  check_strays(strays, occasion, [])
}

test "wherever the disk fails, the notice names just those notes that did go" {
  occasion = each(Occasion.start, :first_setup, :change(:early_signup), :retry(:cancellation))
  check_strays([("Dana", 540), ("Ed", 720)], occasion, [each(0..20)])
}
