// The main screen: the running order, its keys and the notice. The dialogs are tested in screens/.
import io
import system { FakeDisk }
import ./day { Booking }
import ./desk { Desk, single_spaced }
import ./files
import ./keys { Action, clear, down, escape, first_key, join, up }
import ./printouts
import ./samples {
  all_free, ann_and_bob, ann_confirmed, cy_waiting, grey_day, here, queue_of, request,
  three_waiting,
}
import ./times

with Fs, Disk, FileInfo, FileControl = FakeDisk.new()

test "the running order shows who is in each slot" {
  var desk = Desk.new(ann_and_bob().confirm(1))
  screen = desk.press("")
  expect screen.contains("2 of 5 slots booked, 1 confirmed")
  expect screen.contains("09:00-09:20 Grey Ann flexible 09:00-09:40")
  expect screen.contains("09:20-09:40 Grey Bob confirmed 09:20-10:00")
}

test "a name that's already booked gets a warning, and isn't turned away" {
  var desk = Desk.new(ann_and_bob())
  expect desk.press("aANN\r\r9-10\r").contains("Someone with this name already has 09:00.")
  _ = desk.press("f")
  expect desk.booked() == "Ann 09:00, Bob 09:20, ANN 09:40"
}

// Scrolls through the notice, and returns all that was shown below the running order.
fn Desk.read_notice(edit self) -> Text {
  var seen = ""
  for key in ["\t", down, down, down, down, down, down, "\t"] {
    seen.add(@press(key).cut_text("╯").1 else panic("the running order has a border"))
  }

  seen
}

test "the last of twenty people who moved can be found in the notice" {
  var desk = Desk.new(queue_of(20))
  _ = desk.press("aCy\r\r0-1\rf")
  expect desk.read_notice().contains("Alexandra-Smith-19.")
}

test "the arrows select a slot again after a long notice is replaced" {
  var desk = Desk.new(queue_of(20))
  expect desk.press("aCy\r\r0-1\rf").contains("Press Tab")
  expect desk.press("\t{down}cy").contains("Cy has 00:00, and is confirmed.")
  _ = desk.press(down)
  expect desk.app.selected == 1
}

test "a new room means a new note for everyone, and not just whoever moves" {
  var desk = Desk.new(ann_and_bob().confirm(0))
  expect desk.press("d\r{clear}Room 5\r\r{clear}9-9:20 Grey, 9:40-10 Grey\ry")
    .contains("Send new notes to everyone.")
}

type QueueSize = Int where 2 <= it <= 23

test "the notice names everyone whose note has changed" (people: QueueSize) {
  before = queue_of(people)
  var desk = Desk.new(before)
  _ = desk.press(
    each(
      "aCy\r\r0-1\rf",
      "e\r\r{clear}01-2\ry",
      "cy",
      "d\r\r\r{clear}01-24 Grey\ry",
      "d\r\r{clear}30\r\ry",
      "d\r{clear}Room 5\r\r\ry",
      "d Ltd\r\r\r\ry",
    )
  )
  notice = desk.read_notice()
  after = desk.app.current()
  expect after != before
  sent = printouts.notes(before)
  changed = printouts.notes(after).map(note => not sent.has(note))
  for i, booking in after.bookings {
    expect changed[i] == (notice.contains("everyone") or notice.contains(booking.request.name))
  }
}

test "the warning about a shared name covers booked and waiting people alike" {
  var desk = Desk.new(cy_waiting())
  (name, warning) = each(("BOB", "already has 09:20."), ("cy", "is waiting, as number 1."))
  keys = each("a{name}\r\r9-10\r", "a{name}\r\r14-15\r{join}", "e{clear}{name}\r\r\r")
  preview = desk.press(keys)
  expect preview.contains("Someone with this name {warning}") and preview.count("this name") == 1
}

test "all of the main screen's keys are listed at once" {
  Fs.denied = ["./notes"]
  var desk = Desk.new(three_waiting())
  screen = desk.press("").replace("\n", " ")  // They wrap.
  for help in ["a add", "c confirm", "l list", "w write files", "q quit"] {
    expect screen.contains(help)
  }
}

test "seating someone who has since been signed up afresh comes with a warning" {
  line: List<(Name, Str)> = [("Ann", "9-9:20"), ("Bob", "9-9:20")]
  var desk = Desk.new(grey_day("9-9:40", [("Zoe", "9-10")], line).confirm(0))
  _ = desk.press("aAnn\r\r9:20-9:40\rc{up}")
  if each(true, false) {
    preview = desk.press("x")
    expect preview.contains("seat at 09:00 Ann") and preview.contains("Another Ann has 09:20.")
    _ = desk.press("y")
    expect desk.booked() == "Ann 09:20 confirmed, Ann 09:00, Bob waiting"
  } else {
    _ = desk.press("lxy{escape}")
    preview = desk.press("x")
    expect preview.contains("seat at 09:00 Bob") and not preview.contains("Another")
  }
}

test "whoever is canceled isn't a namesake, and whoever still waits is one" {
  two = grey_day("9-9:20", [("Ann", "9-10")], [("Ann", "9-10")]).confirm(0)
  var desk = Desk.new(two)
  preview = desk.press("x")
  expect preview.contains("seat at 09:00 Ann") and not preview.contains("Another")

  desk = Desk.new(two.add_waiting(request("Ann", "Grey", "9-10")))
  expect desk.press("x").contains("Another Ann is waiting, as number 1.")
}

table Spelling | typed: Name {
  ann          | "Ann"
  loud_ann     | "ANN"
  bob          | "Bob"
  cy           | "Cy"
}

// Returns a warning for each pair of a seated person and someone else with their name.
fn namesake_warnings(seated: [Booking], after: Day) -> Set<Text> {
  var warnings = Set<Text>()
  for booking in seated {
    name = booking.request.name
    for other in after.bookings {
      if other != booking and other.request.name.equals_no_case_ascii(name) {
        warnings.add("Another {name} has {times.clock(other.start)}.")
      }
    }

    for position, other in after.waiting {
      if other.name.equals_no_case_ascii(name) {
        warnings.add("Another {name} is waiting, as number {position + 1}.")
      }
    }
  }

  warnings
}

test "whatever seats people, its preview gives just their namesakes, where those end up" (
  names: [Spelling; 6],
) {
  var desk = Desk.new(
    grey_day(
      "9-10",
      [(names[0].typed, "9-9:20"), (names[1].typed, "9:20-10")],
      [
        (names[2].typed, "14-15"),
        (names[3].typed, "9-9:20"),
        (names[4].typed, "10-11"),
        (names[5].typed, "10-11"),
      ],
    )
  )
  first = desk.press(
    each("x", "e\r\r{clear}9-9:40\r", "d\r\r\r{clear}9-11 Grey\r", "le\r\r{clear}9:20-9:40\r")
  )
  preview = desk.app.preview else panic("each of those changes fits")
  expected = namesake_warnings(preview.seated(), preview.after)
  expect not preview.seated().is_empty() and first.contains("Another") == not expected.is_empty()

  var shown = Set<Text>()
  for keys in ["", down.repeat(8)] {
    for line in desk.press(keys).lines() {
      if line.cut_text("Another").1 is some(rest) { shown.add("Another{rest.cut('.').0}.") }
    }
  }

  expect shown == expected
}

test "an edit that seats someone doesn't give a namesake's old place on the list" {
  (ahead, warning) = each(
    ("Ann", "Another Ann has 09:20."),
    ("Bob", "Someone with this name is waiting, as number 1."),
  )
  behind = if ahead == "Ann" { "Bob" } else { "Ann" }
  var desk = Desk.new(grey_day("9-10", [("Ann", "9-9:20")], [(ahead, "9-9:20"), (behind, "14-15")]))
  preview = desk.press("e\r\r{clear}9-9:40\r")
  expect preview.contains(warning) and preview.count("Another") + preview.count("this name") == 1
}

test "a waiting person isn't their own namesake, even if their edit seats someone ahead of them" {
  // Only an edited day.json leaves Bob waiting for a slot that's open.
  var desk = Desk.new(grey_day("9-10", [], [("Bob", "9-10"), ("Ann", each("14-15", "9-10"))]))
  preview = desk.press("l{down}e\r\r\r")
  expect preview.contains("seat at 09:00 Bob")
  expect not preview.contains("Another") and not preview.contains("this name")
}

test "a namesake is shown without scrolling, however many are seated ahead" {
  var before = all_free(["Ann"])
  for i in 0..12 {
    before = before.add_waiting(request("Waiter {i}", "Grey", "10-24"))
  }

  var desk = Desk.new(before.add_waiting(request("Ann", "Grey", "10-24")))
  preview = desk.press("d\r\r\r{clear}9-24 Grey\r")
  expect preview.contains("Another Ann has 09:00.") and preview.contains("y save")
}

test "u takes back just the last cancellation, and only once" {
  var desk = Desk.new(all_free(["Ann", "Bob"]).confirm(1))
  note = io.read_text("notes/0920-bob.txt")
  expect not desk.press("u").contains("undo") and not desk.app.has_dialog()
  expect desk.press("xy{down}xy{down}").contains("u undo")
  expect desk.press("u").contains("Bob comes back at 09:20, confirmed, with the Grey backdrop.")

  screen = desk.press("y")
  expect screen.contains("Bob is back at 09:20, and is confirmed. Send new notes to Bob.")
  expect desk.app.selected == 1 and not screen.contains("undo")
  expect io.list_names("notes") == ["0920-bob.txt"] and io.read_text("notes/0920-bob.txt") == note
  expect desk.press("uy") == screen and desk.booked() == "Bob 09:20 confirmed"
}

test "Esc leaves a cancellation on offer, and whoever is brought back is in the next run" {
  var desk = Desk.new(all_free(["Ann"]))
  _ = desk.press("xy")
  before = copy Fs.files
  expect desk.press("u{escape}").contains("u undo") and Fs.files == before
  expect desk.press("uy").contains("09:00-09:20 Grey Ann flexible 09:00-10:00")
  expect files.load(".") == all_free(["Ann"])
}

test "a cancellation stays on offer through other changes" {
  var desk = Desk.new(all_free(["Ann", "Bob"]).confirm(0))
  _ = desk.press("{down}xyaCy\r\r9:40-10\rfd{clear}Apex\r\r\r\ryuy")
  expect desk.booked() == "Ann 09:00 confirmed, Cy 09:40, Bob 09:20"
  expect io.read_text("notes/0920-bob.txt").contains("Apex")
}

test "u does nothing in the list, and taking someone off that isn't a cancellation" {
  var desk = Desk.new(ann_confirmed([("Bob", "14-15"), ("Cy", "14-15")]))
  list = desk.press("xylxy")
  expect not list.contains("undo") and desk.press("u") == list
  _ = desk.press(escape)
  _ = desk.press("uy")
  expect desk.booked() == "Ann 09:00 confirmed, Cy waiting"
}

test "a cancellation that's given up replaces nothing, and the next run offers nothing" {
  var desk = Desk.new(all_free(["Ann", "Bob"]))
  _ = desk.press("xy{down}x{escape}")
  expect desk.press("u").contains("Ann comes back at 09:00")

  desk = Desk.new(files.load("."))
  expect not desk.press("uy").contains("undo") and desk.booked() == "Bob 09:20"
}

test "taking back a cancellation warns of a shared name" {
  var desk = Desk.new(all_free(["Ann"]))
  preview = desk.press("xyaAnn\r\r9:40-10\rfu")
  expect preview.contains("Ann comes back at 09:00")
  expect preview.contains("Someone with this name already has 09:40.")
}

test "the row of keys fits 80 columns with u in it" {
  var desk = Desk.new(three_waiting())
  expect desk.press("{down}xy").lines().last()
    == "a add e edit c confirm x cancel u undo d change the day l list q quit"
}

test "whoever has taken a canceled time moves, and is named for a new note" {
  var desk = Desk.new(ann_confirmed())
  preview = desk.press("xyaBob\r\r9-10\rfu")
  expect preview.contains("Ann comes back at 09:00") and preview.contains("09:00 → 09:20 Bob")
  expect desk.press("y").contains("Send new notes to Ann, Bob.")
  expect io.list_names("notes") == ["0900-ann.txt", "0920-bob.txt"]
}

test "a flexible person who can't have their old time is offered another, with a warning" {
  var desk = Desk.new(all_free(["Ann"]))
  preview = desk.press("xyaBob\r\r9-10\rcu")
  expect preview.contains("Ann comes back at 09:20, flexible")
  expect preview.contains("That isn't the time that they had. Bob now has 09:00, and is")
  _ = desk.press("y")
  expect desk.booked() == "Bob 09:00 confirmed, Ann 09:20" and desk.app.selected == 1
}

test "whoever a cancellation seated keeps their slot, and u can be tried again once it's free" {
  var desk = Desk.new(ann_confirmed([("Bob", "9-9:20")]))
  screen = desk.press("xy")
  before = copy Fs.files
  refusal = desk.press("u")
  expect refusal.contains("Can't bring back Ann") and refusal.contains("has nowhere else to go")
  expect desk.app.problem.contains("Bob now has 09:00")
  expect not refusal.contains("enter") and desk.press("yxq") == refusal
  expect desk.press(escape) == screen and Fs.files == before

  _ = desk.press("e\r\r{clear}9-10\ryuy")
  expect desk.booked() == "Bob 09:20, Ann 09:00 confirmed"
}

test "someone comes back to their backdrop, though it has changed case since" {
  var desk = Desk.new(each(all_free(["Ann"]), ann_confirmed()))
  preview = desk.press("xyd\r\r\r{clear}8-9 White, 9-10 GREY\ryu")
  expect preview.contains("Ann comes back at 09:00") and preview.contains("with the GREY backdrop")
  _ = desk.press("y")
  expect io.read_text("notes/0900-ann.txt").contains("Backdrop: GREY")
}

test "an undo is used up once it's saved, even if its note can't be written yet" {
  var desk = Desk.new(all_free(["Ann"]))
  Fs.denied = ["./notes"]
  screen = desk.press("xyuy")
  expect screen.contains("out of date") and not screen.contains("undo")

  Fs.denied = []
  _ = desk.press("uyw")
  expect desk.booked() == "Ann 09:00" and io.list_names("notes") == ["0900-ann.txt"]
}

// These are typed in any order, so they also land in the wrong dialog.
type Typing = Action
  where it is :early_signup | :any_signup | :white_signup | :late_edit | :later_start | :longest_day
    | :flexible | :confirmation | :cancellation | :undo | :yes | :enter | :back | :previous_row
    | :next_row | :last_row

// A preview has room for eight moves before it scrolls.
fn expect_moves_shown(before: Day, after: Day, screen: Str) {
  var moves = List<Text>()
  for i, was in before.bookings {
    start = after.bookings[i].start
    if start != was.start {
      moves.push("{times.clock(was.start)} → {times.clock(start)} {was.request.name}")
    }
  }

  expect screen.count("→") == min(moves.size, 8)
  expect moves.count(move => screen.contains(move)) == min(moves.size, 8)
}

fn Desk.press_and_check(edit self, key: Str) {
  (before, preview) = (@app.day, @app.preview)
  screen = @press(key)
  if preview is none and @app.preview is some(opened) and opened.change is not :cancellation(_) {
    expect_moves_shown(@app.current(), opened.after, screen)
  }

  if @app.day == before { return }

  shown = preview else panic("the day changed with no preview")
  if key == "c" and shown.change is :signup(index) {
    expect @app.day == shown.after.confirm(index)
  } else {
    expect key is "f" | "y" and @app.day == shown.after
  }
}

fn expect_everyone_listed(current: Day, listing: Str) {
  lines = listing.lines().filter(line => line.contains(":") and line.contains("-"))
  booked = lines.filter(line => line.contains("flexible") or line.contains("confirmed"))
  expect booked.size == current.bookings.size
  for booking in current.bookings {
    period =
      "{times.clock(booking.start)}-{times.clock(booking.start + current.layout.slot_minutes)}"
    wanted = "{period} {booking.request.backdrop} {booking.request.name} {booking.status()}"
    expect booked.count(line => line.contains(wanted)) == 1
  }
}

fn Desk.type_and_check(edit self, typed: Str) {
  var rest = typed
  while not rest.is_empty() {
    key = first_key(rest)
    @press_and_check(key)
    rest = rest[key.size..]
  }

  current = copy @app.current()
  expect files.load(".") == current and io.list_names("notes").size == current.bookings.size
  expect_everyone_listed(current, single_spaced(io.read_text("running-order.txt")))
  if not @app.has_dialog() and @app.selected_waiting is none {
    expect_everyone_listed(current, @press(""))
  }
}

test "whatever is typed, only a previewed day is kept, and the files match it" (
  script: List<Typing>,
) {
  var desk = Desk.new(ann_and_bob())
  files.save(here(), ann_and_bob())
  for action in script.first_items(25) { desk.type_and_check(action.typed) }
}

// Each of these may change the waiting list, or the room that there is for it.
type ListAction = Action
  where it is :early_joiner | :any_joiner | :cancellation | :next_cancellation | :undo | :freer_edit
    | :freer_last_in_line | :removal | :later_end | :earlier_end | :white_first

test "whatever is done, nobody waits who could be seated, and nobody loses their place" (
  script: List<ListAction>,
) {
  var desk = Desk.new(three_waiting())
  files.save(here(), three_waiting())
  for step, action in script.first_items(10) {
    var line = desk.app.current().waiting.map(person => person.name)
    if line.is_empty() and action.typed.starts_with("l") { continue }
    _ = desk.press(action.typed_at(step))
    desk.type_and_check(if desk.app.preview?.change is some(:signup(_)) { "c" } else { "y" })
    _ = desk.press(escape)

    now = desk.app.current()
    if action is :removal { _ = line.remove(0) }
    line.retain(name => now.bookings.all(booking => booking.request.name != name))
    if desk.app.notice.starts_with("P{step} is waiting") { line.push("P{step}") }
    expect now.waiting.map(person => person.name) == line
    for person in now.waiting { expect now.sign_up(person) fails day.NoRoom { .. } }
  }
}

fn expect_brought_back(before: Day, now: Day, canceled: Booking) {
  expect now.bookings.size == before.bookings.size + 1 and now.waiting == before.waiting
  for i, was in before.bookings + [canceled] {
    Booking { request, start, is_confirmed } = now.bookings[i]
    expect request.name == was.request.name and request.free == was.request.free
    expect request.backdrop.equals_no_case_ascii(was.request.backdrop)
    expect is_confirmed == was.is_confirmed and (not is_confirmed or start == was.start)
  }
}

// Each of these follows a cancellation, and may take its slot, change that or try to take it back.
type Sequel = Action
  where it is :undo | :cancellation | :next_row | :confirmation | :early_joiner | :any_joiner
    | :longer_day | :later_day | :long_slots

test "whatever is done, u brings back only the last who was canceled, once and as they were" (
  script: List<Sequel>,
) {
  first = each(all_free(["Ann"]), ann_confirmed(), three_waiting())
  files.save(here(), first)
  var desk = Desk.new(first), last: Booking? = none
  for step, sequel in [Action.cancellation] + script.first_items(8) + [Action.undo] {
    before = copy desk.app.current()
    selected = desk.app.selected_booking()
    is_refused = desk.press(sequel.typed_at(step)).contains("Can't bring back")
    desk.type_and_check(if desk.app.preview?.change is some(:signup(_)) { "f" } else { "y" })
    screen = desk.press(escape)

    now = desk.app.current()
    if sequel is :cancellation and selected is some(index) { last = before.bookings[index] }
    if sequel is :undo {
      if last is some(canceled) and not is_refused {
        expect_brought_back(before, now, canceled)
        last = none
      } else {
        expect now == before
      }
    }

    expect screen.contains("u undo") == (last is not none)
  }
}
