// The main screen: the running order, its keys and the notice. The dialogs are tested in screens/.
import io
import system { FakeDisk }
import ./day { Booking }
import ./desk { Desk, single_spaced }
import ./files
import ./keys { Action, clear, down, escape, first_key }
import ./printouts
import ./samples { all_free, ann_and_bob, ann_confirmed, here, queue_of, three_waiting }
import ./times

with Fs, Disk, FileInfo, FileControl = FakeDisk.new()

test "the running order shows who is in each slot" {
  var desk = Desk.new(ann_and_bob().confirm(1))
  screen = desk.press("")
  expect screen.contains("2 of 5 slots booked, 1 confirmed")
  expect screen.contains("09:00-09:20 Grey Ann flexible 09:00-09:40")
  expect screen.contains("09:20-09:40 Grey Bob confirmed 09:20-10:00")
}

// Scrolls through the notice, and returns all that was shown below the running order.
fn Desk.read_notice(edit self) -> Text {
  var seen = ""
  for key in ["\t", down, down, down, down, down, down, "\t"] {
    seen.add(@press(key).cut_text("╯").1 else panic("the running order has a border"))
  }

  seen
}

test "the last of twenty people who moved can be found in the notice" {
  var desk = Desk.new(queue_of(20))
  _ = desk.press("aCy\r\r0-1\rf")
  expect desk.read_notice().contains("Alexandra-Smith-19.")
}

test "the arrows select a slot again after a long notice is replaced" {
  var desk = Desk.new(queue_of(20))
  expect desk.press("aCy\r\r0-1\rf").contains("Press Tab")
  expect desk.press("\t{down}cy").contains("Cy has 00:00, and is confirmed.")
  _ = desk.press(down)
  expect desk.app.selected == 1
}

test "a new room means a new note for everyone, and not just whoever moves" {
  var desk = Desk.new(ann_and_bob().confirm(0))
  expect desk.press("d\r{clear}Room 5\r\r{clear}9-9:20 Grey, 9:40-10 Grey\ry")
    .contains("Send new notes to everyone.")
}

type QueueSize = Int where 2 <= it <= 23

test "the notice names everyone whose note has changed" (people: QueueSize) {
  before = queue_of(people)
  var desk = Desk.new(before)
  _ = desk.press(
    each(
      "aCy\r\r0-1\rf",
      "e\r\r{clear}01-2\ry",
      "cy",
      "d\r\r\r{clear}01-24 Grey\ry",
      "d\r\r{clear}30\r\ry",
      "d\r{clear}Room 5\r\r\ry",
      "d Ltd\r\r\r\ry",
    )
  )
  notice = desk.read_notice()
  after = desk.app.current()
  expect after != before
  sent = printouts.notes(before)
  changed = printouts.notes(after).map(note => not sent.has(note))
  for i, booking in after.bookings {
    expect changed[i] == (notice.contains("everyone") or notice.contains(booking.request.name))
  }
}

test "all of the main screen's keys are listed at once" {
  Fs.denied = ["./notes"]
  var desk = Desk.new(three_waiting())
  screen = desk.press("").replace("\n", " ")  // They wrap.
  for help in ["a add", "c confirm", "l list", "w write files", "q quit"] {
    expect screen.contains(help)
  }
}

test "the row of keys fits 80 columns with u in it" {
  var desk = Desk.new(three_waiting())
  expect desk.press("{down}xy").lines().last()
    == "a add e edit c confirm x cancel u undo d change the day l list q quit"
}

// These are typed in any order, so they also land in the wrong dialog.
type Typing = Action
  where it is :early_signup | :any_signup | :white_signup | :late_edit | :later_start | :longest_day
    | :flexible | :confirmation | :cancellation | :undo | :yes | :enter | :back | :previous_row
    | :next_row | :last_row

// A preview has room for eight moves before it scrolls.
fn expect_moves_shown(before: Day, after: Day, screen: Str) {
  var moves = List<Text>()
  for i, was in before.bookings {
    start = after.bookings[i].start
    if start != was.start {
      moves.push("{times.clock(was.start)} → {times.clock(start)} {was.request.name}")
    }
  }

  expect screen.count("→") == min(moves.size, 8)
  expect moves.count(move => screen.contains(move)) == min(moves.size, 8)
}

fn Desk.press_and_check(edit self, key: Str) {
  (before, preview) = (@app.day, @app.preview)
  screen = @press(key)
  if preview is none and @app.preview is some(opened) and opened.change is not :cancellation(_) {
    expect_moves_shown(@app.current(), opened.after, screen)
  }

  if @app.day == before { return }

  shown = preview else panic("the day changed with no preview")
  if key == "c" and shown.change is :signup(index) {
    expect @app.day == shown.after.confirm(index)
  } else {
    expect key is "f" | "y" and @app.day == shown.after
  }
}

fn expect_everyone_listed(current: Day, listing: Str) {
  lines = listing.lines().filter(line => line.contains(":") and line.contains("-"))
  booked = lines.filter(line => line.contains("flexible") or line.contains("confirmed"))
  expect booked.size == current.bookings.size
  for booking in current.bookings {
    period =
      "{times.clock(booking.start)}-{times.clock(booking.start + current.layout.slot_minutes)}"
    wanted = "{period} {booking.request.backdrop} {booking.request.name} {booking.status()}"
    expect booked.count(line => line.contains(wanted)) == 1
  }
}

fn Desk.type_and_check(edit self, typed: Str) {
  var rest = typed
  while not rest.is_empty() {
    key = first_key(rest)
    @press_and_check(key)
    rest = rest[key.size..]
  }

  current = copy @app.current()
  expect files.load(".") == current and io.list_names("notes").size == current.bookings.size
  expect_everyone_listed(current, single_spaced(io.read_text("running-order.txt")))
  if not @app.has_dialog() and @app.selected_waiting is none {
    expect_everyone_listed(current, @press(""))
  }
}

test "whatever is typed, only a previewed day is kept, and the files match it" (
  script: List<Typing>,
) {
  var desk = Desk.new(ann_and_bob())
  files.save(here(), ann_and_bob())
  for action in script.first_items(25) { desk.type_and_check(action.typed) }
}

// Each of these may change the waiting list, or the room that there is for it.
type ListAction = Action
  where it is :early_joiner | :any_joiner | :cancellation | :next_cancellation | :undo | :freer_edit
    | :freer_last_in_line | :removal | :later_end | :earlier_end | :white_first

test "whatever is done, nobody waits who could be seated, and nobody loses their place" (
  script: List<ListAction>,
) {
  var desk = Desk.new(three_waiting())
  files.save(here(), three_waiting())
  for step, action in script.first_items(10) {
    var line = desk.app.current().waiting.map(person => person.name)
    if line.is_empty() and action.typed.starts_with("l") { continue }
    _ = desk.press(action.typed_at(step))
    desk.type_and_check(if desk.app.preview?.change is some(:signup(_)) { "c" } else { "y" })
    _ = desk.press(escape)

    now = desk.app.current()
    if action is :removal { _ = line.remove(0) }
    line.retain(name => now.bookings.all(booking => booking.request.name != name))
    if desk.app.notice.starts_with("P{step} is waiting") { line.push("P{step}") }
    expect now.waiting.map(person => person.name) == line
    for person in now.waiting { expect now.sign_up(person) fails day.NoRoom { .. } }
  }
}

fn expect_brought_back(before: Day, now: Day, canceled: Booking) {
  expect now.bookings.size == before.bookings.size + 1 and now.waiting == before.waiting
  for i, was in before.bookings + [canceled] {
    Booking { request, start, is_confirmed } = now.bookings[i]
    expect request.name == was.request.name and request.free == was.request.free
    expect request.backdrop.equals_no_case_ascii(was.request.backdrop)
    expect is_confirmed == was.is_confirmed and (not is_confirmed or start == was.start)
  }
}

// Each of these follows a cancellation, and may take its slot, change that or try to take it back.
type Sequel = Action
  where it is :undo | :cancellation | :next_row | :confirmation | :early_joiner | :any_joiner
    | :longer_day | :later_day | :long_slots

test "whatever is done, u brings back only the last who was canceled, once and as they were" (
  script: List<Sequel>,
) {
  first = each(all_free(["Ann"]), ann_confirmed(), three_waiting())
  files.save(here(), first)
  var desk = Desk.new(first), last: Booking? = none
  for step, sequel in [Action.cancellation] + script.first_items(8) + [Action.undo] {
    before = copy desk.app.current()
    selected = desk.app.selected_booking()
    is_refused = desk.press(sequel.typed_at(step)).contains("Can't bring back")
    desk.type_and_check(if desk.app.preview?.change is some(:signup(_)) { "f" } else { "y" })
    screen = desk.press(escape)

    now = desk.app.current()
    if sequel is :cancellation and selected is some(index) { last = before.bookings[index] }
    if sequel is :undo {
      if last is some(canceled) and not is_refused {
        expect_brought_back(before, now, canceled)
        last = none
      } else {
        expect now == before
      }
    }

    expect screen.contains("u undo") == (last is not none)
  }
}
