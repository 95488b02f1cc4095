import system { FakeDisk }
import ./day { Heading, Request }
import ./layout { Block, Layout, Name, SlotMinutes }
import ./samples { ann_and_bob, here, request, summary }
import ./times { Minute, Period }

with Fs, Disk, FileInfo, FileControl = FakeDisk.new()

// A save's last step, as `failing_changes` counts them. By then, day.json has been replaced.
pub const sync_after_rename = 5

// Each step at which an error fails a save. Step 1 only copies the old file's attributes.
pub const vital_steps = [0, 2, 3, 4, sync_after_rename]

test "a day reads back as it was saved" {
  expect load(".") is none
  save(here(), ann_and_bob().confirm(1))
  expect load(".") == ann_and_bob().confirm(1)
}

test "any day reads back as it was saved" (
  heading: Heading,
  slot_minutes: SlotMinutes,
  backdrop: Name,
  people: List<(Name, List<Period>, Bool)>,
) {
  var current =
    Day.new(heading, Layout.new(slot_minutes, [Block { period: times.all_day, backdrop }]))
  for (name, free, is_confirmed) in people {
    person = Request { name, backdrop, free }
    current = current.sign_up(person) catch _ {
      current = current.add_waiting(person)
      continue
    }

    if is_confirmed { current = current.confirm(current.bookings.size - 1) }
  }

  save(here(), current)
  expect load(".") == current
}

test "a day that was saved before there was a waiting list has nobody waiting" {
  io.save(
    "day.json",
    `{"heading":{"title":"Acme","details":""},"layout":{"slot_minutes":20,"blocks":[`
      + `{"period":{"start":540,"end":600},"backdrop":"Grey"}]},"bookings":[{"request":`
      + `{"name":"Ann","backdrop":"Grey","free":[{"start":540,"end":580}]},`
      + `"start":540,"is_confirmed":true}]}`,
  )
  expect load(".") is some(found)
    and summary(found) == "Ann 09:00 confirmed"
    and found.waiting.is_empty()
}

// Changes the saved day by hand, and returns what's then wrong with it.
fn flaw_after_editing(original: Str, replacement: Str) -> Text {
  io.save("day.json", json.encode(ann_and_bob()).replace(original, replacement))
  _ = load(".") catch e { return "{e}" }
  "nothing"
}

test "a file that breaks a rule is refused" {
  ann = `"start":540,"is_confirmed"`
  expect flaw_after_editing(ann, `"start":580,"is_confirmed"`).contains("outside their free times")
  expect flaw_after_editing(ann, `"start":560,"is_confirmed"`).contains("the same slot")
  expect flaw_after_editing(ann, `"start":545,"is_confirmed"`).contains("isn't in a slot")
  expect flaw_after_editing(`"Ann","backdrop":"Grey"`, `"Ann","backdrop":"White"`)
    .contains("their backdrop")
  expect flaw_after_editing(`"start":660`, `"start":590`).contains("overlap")
  expect flaw_after_editing(`"Ann"`, `"\u001b[2J"`).contains("name")
}

test "a day that can't be read isn't taken for a missing one" {
  save(here(), ann_and_bob())
  Fs.denied = ["./day.json"]
  expect load(".") fails io.Error { reason: :denied, .. }
}

test "a save that fails at its last step has already replaced day.json" {
  save(here(), ann_and_bob())
  step = each(vital_steps)
  Fs.failing_changes = [step]
  expect save(here(), ann_and_bob().cancel(0)) fails io.Error { .. }
  expect load(".")
    == if step == sync_after_rename { ann_and_bob().cancel(0) } else { ann_and_bob() }
}

test "a path that may no longer be followed counts as a moved folder" {
  folder = here()
  Fs.denied = ["."]
  expect save(folder, ann_and_bob()) fails Moved {}
}

fn publish_here(current: Day) {
  var strays = List<StrayNote>()
  publish(here(), current, Set(), edit strays)
}

test "the notes of those who moved are replaced, and other people's files are left" {
  publish_here(ann_and_bob())
  io.save("notes/2027-plans.txt", "Book the room")
  io.save("notes/template.txt", "Portrait appointment for NAME")

  publish_here(ann_and_bob().sign_up(request("Cy", "Grey", "9-9:20")))
  expect io.list_names("notes")
    == ["0900-cy.txt", "0920-ann.txt", "0940-bob.txt", "2027-plans.txt", "template.txt"]
  expect io.read_text("notes/0920-ann.txt").contains("09:20-09:40")
  expect io.read_text("running-order.txt").contains("Cy")
}

test "the coordinator's copy of a note isn't deleted" {
  publish_here(ann_and_bob())
  io.copy_file("notes/0900-ann.txt", "notes/0900-ann (sent).txt")
  publish_here(ann_and_bob())
  expect io.exists("notes/0900-ann (sent).txt")
}

test "an old note is deleted, and a copy of it under any other name is kept" (
  minute: Minute,
  words: Text,
) {
  digits = times.clock(minute).replace(":", "")
  safe = words.first_bytes(40).percent_encode()
  copies: List<Text> = ["{digits}-ann.txt", "0900-ann{safe}.txt", "{digits}-{safe}.txt"]
  others = copies.filter(name => name is not "0900-ann.txt" | "0920-bob.txt")
  publish_here(ann_and_bob())
  for name in others { io.copy_file("notes/0900-ann.txt", "notes/{name}") }

  publish_here(ann_and_bob().cancel(0))
  expect Set.of(io.list_names("notes")) == Set.of(others + ["0920-bob.txt"])
}

test "the running order and a note are put right after they're edited by hand" {
  publish_here(ann_and_bob())
  path: Path = if each(true, false) { "running-order.txt" } else { "notes/0900-ann.txt" }
  original = io.read_text(path)
  io.save(path, original.replace("09:00", "09:05"))
  publish_here(ann_and_bob())
  expect io.read_text(path) == original
}

test "files that are already right aren't written again" {
  publish_here(ann_and_bob())
  Fs.free_bytes = 0
  publish_here(ann_and_bob())
  expect publish_here(ann_and_bob().confirm(0)) fails io.Error { reason: :full, .. }
}

test "a running order that can't be written doesn't cost anyone their note" {
  publish_here(ann_and_bob())
  Fs.denied = ["./running-order.txt"]
  moved = ann_and_bob().sign_up(request("Cy", "Grey", "9-9:20"))
  expect publish_here(moved) fails io.Error { reason: :denied, .. }
  expect io.list_names("notes") == ["0900-cy.txt", "0920-ann.txt", "0940-bob.txt"]
}

test "a folder among the notes is passed over" {
  io.make_folders("notes/2027-sent.txt")
  publish_here(ann_and_bob())
  expect io.list_names("notes") == ["0900-ann.txt", "0920-bob.txt", "2027-sent.txt"]
}

test "whichever file can't be used, that's reported, and the others are put right" {
  publish_here(ann_and_bob())
  io.save("notes/2027-plans.txt", "Book the room")

  // A new note waits for an old one that may promise its slot.
  (unusable, waiting) = each(
    ("running-order.txt", ""),
    ("notes", "0900-cy.txt 0920-ann.txt 0940-bob.txt"),
    ("notes/0900-ann.txt", "0900-cy.txt"),
    ("notes/0920-bob.txt", "0920-ann.txt"),
    ("notes/0900-cy.txt", "0900-cy.txt"),
    ("notes/0920-ann.txt", "0920-ann.txt"),
    ("notes/0940-bob.txt", "0940-bob.txt"),
    ("notes/2027-plans.txt", ""),
  )
  Fs.denied = ["./{unusable}"]
  moved = ann_and_bob().sign_up(request("Cy", "Grey", "9-9:20"))
  expect publish_here(moved) fails io.Error { reason: :denied, .. }

  Fs.denied = []
  listed = if unusable == "running-order.txt" { ann_and_bob() } else { moved }
  expect io.read_text("running-order.txt") == printouts.running_order(listed)
  for note in printouts.notes(moved) {
    expect io.exists("notes/{note.file_name}") == not waiting.contains(note.file_name)
  }

  for name in ["0900-ann.txt", "0920-bob.txt"] {
    expect io.exists("notes/{name}") == "notes/{name}".starts_with(unusable)
  }
}
