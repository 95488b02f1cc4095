// Generated runs of keys, with the rules checked after each step.
import io
import system { FakeDisk }
import ../day { Booking, Day }
import ../desk { Desk, single_spaced }
import ../files
import ../keys { Action, escape, first_key }
import ../samples { all_free, ann_and_bob, ann_confirmed, here, three_waiting }
import ../times

with Fs, Disk, FileInfo, FileControl = FakeDisk.new()

// These are typed in any order, so they also land in the wrong dialog.
type Typing = Action
  where it is :early_signup | :any_signup | :white_signup | :late_edit | :later_start | :longest_day
    | :flexible | :confirmation | :cancellation | :undo | :yes | :enter | :back | :previous_row
    | :next_row | :last_row

// A preview has room for eight moves before it scrolls.
fn expect_moves_shown(before: Day, after: Day, screen: Str) {
  var moves = List<Text>()
  for i, was in before.bookings {
    start = after.bookings[i].start
    if start != was.start {
      moves.push("{times.clock(was.start)} → {times.clock(start)} {was.request.name}")
    }
  }

  expect screen.count("→") == min(moves.size, 8)
  expect moves.count(move => screen.contains(move)) == min(moves.size, 8)
}

fn Desk.press_and_check(edit self, key: Str) {
  (before, preview) = (@app.day, @app.preview)
  screen = @press(key)
  if preview is none and @app.preview is some(opened) and opened.change is not :cancellation(_) {
    expect_moves_shown(@app.current(), opened.after, screen)
  }

  if @app.day == before { return }

  shown = preview else panic("the day changed with no preview")
  if key == "c" and shown.change is :signup(index) {
    expect @app.day == shown.after.confirm(index)
  } else {
    expect key is "f" | "y" and @app.day == shown.after
  }
}

fn expect_everyone_listed(current: Day, listing: Str) {
  lines = listing.lines().filter(line => line.contains(":") and line.contains("-"))
  booked = lines.filter(line => line.contains("flexible") or line.contains("confirmed"))
  expect booked.size == current.bookings.size
  for booking in current.bookings {
    period =
      "{times.clock(booking.start)}-{times.clock(booking.start + current.layout.slot_minutes)}"
    wanted = "{period} {booking.request.backdrop} {booking.request.name} {booking.status()}"
    expect booked.count(line => line.contains(wanted)) == 1
  }
}

fn Desk.type_and_check(edit self, typed: Str) {
  var rest = typed
  while not rest.is_empty() {
    key = first_key(rest)
    @press_and_check(key)
    rest = rest[key.size..]
  }

  current = copy @app.current()
  expect files.load(".") == current and io.list_names("notes").size == current.bookings.size
  expect_everyone_listed(current, single_spaced(io.read_text("running-order.txt")))
  if not @app.has_dialog() and @app.selected_waiting is none {
    expect_everyone_listed(current, @press(""))
  }
}

test "whatever is typed, only a previewed day is kept, and the files match it" (
  script: List<Typing>,
) {
  var desk = Desk.new(ann_and_bob())
  files.save(here(), ann_and_bob())
  for action in script.first_items(25) { desk.type_and_check(action.typed) }
}

// Each of these may change the waiting list, or the room that there is for it.
type ListAction = Action
  where it is :early_joiner | :any_joiner | :cancellation | :next_cancellation | :undo | :freer_edit
    | :freer_last_in_line | :removal | :later_end | :earlier_end | :white_first

test "whatever is done, nobody waits who could be seated, and nobody loses their place" (
  script: List<ListAction>,
) {
  var desk = Desk.new(three_waiting())
  files.save(here(), three_waiting())
  for step, action in script.first_items(10) {
    var line = desk.app.current().waiting.map(person => person.name)
    if line.is_empty() and action.typed.starts_with("l") { continue }
    _ = desk.press(action.typed_at(step))
    desk.type_and_check(if desk.app.preview?.change is some(:signup(_)) { "c" } else { "y" })
    _ = desk.press(escape)

    now = desk.app.current()
    if action is :removal { _ = line.remove(0) }
    line.retain(name => now.bookings.all(booking => booking.request.name != name))
    if desk.app.notice.starts_with("P{step} is waiting") { line.push("P{step}") }
    expect now.waiting.map(person => person.name) == line
    for person in now.waiting { expect now.sign_up(person) fails day.NoRoom { .. } }
  }
}

fn expect_brought_back(before: Day, now: Day, canceled: Booking) {
  expect now.bookings.size == before.bookings.size + 1 and now.waiting == before.waiting
  for i, was in before.bookings + [canceled] {
    Booking { request, start, is_confirmed } = now.bookings[i]
    expect request.name == was.request.name and request.free == was.request.free
    expect request.backdrop.equals_no_case_ascii(was.request.backdrop)
    expect is_confirmed == was.is_confirmed and (not is_confirmed or start == was.start)
  }
}

// Each of these follows a cancellation, and may take its slot, change that or try to take it back.
type Sequel = Action
  where it is :undo | :cancellation | :next_row | :confirmation | :early_joiner | :any_joiner
    | :longer_day | :later_day | :long_slots

test "whatever is done, u brings back only the last who was canceled, once and as they were" (
  script: List<Sequel>,
) {
  first = each(all_free(["Ann"]), ann_confirmed(), three_waiting())
  files.save(here(), first)
  var desk = Desk.new(first), last: Booking? = none
  for step, sequel in [Action.cancellation] + script.first_items(8) + [Action.undo] {
    before = copy desk.app.current()
    selected = desk.app.selected_booking()
    is_refused = desk.press(sequel.typed_at(step)).contains("Can't bring back")
    desk.type_and_check(if desk.app.preview?.change is some(:signup(_)) { "f" } else { "y" })
    screen = desk.press(escape)

    now = desk.app.current()
    if sequel is :cancellation and selected is some(index) { last = before.bookings[index] }
    if sequel is :undo {
      if last is some(canceled) and not is_refused {
        expect_brought_back(before, now, canceled)
        last = none
      } else {
        expect now == before
      }
    }

    expect screen.contains("u undo") == (last is not none)
  }
}
