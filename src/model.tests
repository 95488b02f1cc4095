// Compares a Day with a full search that's written from the spec's words. The world is small, so
// that people often compete: seven hours, two backdrops and slots of one or two hours.
import ./day { Booking, Day, Heading, NoRoom, Request }
import ./layout { Block, Layout }
import ./printouts
import ./times { Period }

type Backdrop = grey | white
type Hour = Int where 0 <= it < 7

// `white_from` is the hour at which the backdrop changes.
type Plan { has_long_slots: Bool, white_from: ChangeHour }
type ChangeHour = Int where 2 <= it <= 5

type Wish { backdrop: Backdrop, hours: List<Hour> }

type Step = sign_up(Wish) | revise(u8, Wish) | confirm(u8) | cancel(u8) | replan(Plan)

// `hour` is none for a newcomer.
type Sitter { wish: Wish, hour: Int?, is_confirmed: Bool }

fn Plan.slot_hours(self) -> Int {
  if @has_long_slots { 2 } else { 1 }
}

fn Plan.allows(self, sitter: Sitter, hour: Int) -> Bool {
  (from, to) = if sitter.wish.backdrop is :grey {
    (0, Int(@white_from))
  } else {
    (Int(@white_from), 7)
  }

  from <= hour
    and hour + @slot_hours() <= to
    and (hour - from) % @slot_hours() == 0
    and (every used in hour..hour + @slot_hours() { sitter.wish.hours.any(free => free == used) })
    and (not sitter.is_confirmed or sitter.hour == hour)
}

// Tries every arrangement, and returns the fewest people that any of them moves.
fn fewest_moves(plan: Plan, sitters: [Sitter], taken: [Int]) -> Int? {
  first = sitters.first() else return 0
  var counts = List<Int>()
  for hour in 0..7 {
    if taken.has(hour) or not plan.allows(first, hour) { continue }
    rest = fewest_moves(plan, sitters[1..], taken + [hour]) else continue
    counts.push(if first.hour is none or first.hour == hour { rest } else { rest + 1 })
  }

  counts.min()
}

const heading = Heading { title: "Acme", details: "" }

fn Plan.layout(self) -> Layout {
  grey = Block { period: Period { start: 0, end: @white_from * 60 }, backdrop: "grey" }
  white = Block { period: Period { start: @white_from * 60, end: 7 * 60 }, backdrop: "white" }
  Layout.new(@slot_hours() * 60, [white, grey])
}

fn Wish.request(self) -> Request {
  free = @hours.map(hour => Period { start: hour * 60, end: hour * 60 + 60 })
  Request { name: "Sam", backdrop: @backdrop.name, free }
}

// Returns none if the Day refuses the step.
fn take_step(before: Day, step: Step) -> Day? {
  count = before.bookings.size
  {
    match step {
      :sign_up(wish) => before.sign_up(wish.request())
      :revise(pick, wish) => before.revise(pick % count, wish.request())
      :confirm(pick) => before.confirm(pick % count)
      :cancel(pick) => before.cancel(pick % count)
      :replan(plan) => before.replan(heading, plan.layout())
    }
  } catch _ {
    return none
  }
}

fn earliest_open_hour(plan: Plan, sitters: [Sitter], wish: Wish) -> Int? {
  newcomer = Sitter { wish, hour: none, is_confirmed: false }
  for hour in 0..7 {
    if plan.allows(newcomer, hour) and sitters.all(other => other.hour != hour) { return hour }
  }

  none
}

// Everyone here has the same name, and still gets a note of their own.
fn expect_notes(current: Day, plan: Plan, sitters: [Sitter]) {
  notes = printouts.notes(current)
  expect notes.size == sitters.size
  for i, sitter in sitters {
    hour = sitter.hour else panic("everyone has been placed")
    end = hour + plan.slot_hours()
    text = notes[i].text
    expect notes[i].file_name == "0{hour}00-sam.txt"
    expect text.contains("0{hour}:00-0{end}:00\nBackdrop: {sitter.wish.backdrop.name}\n")
    expect text.contains(if sitter.is_confirmed { "won't move" } else { "may still move" })
  }
}

test "a day agrees with a full search" (first_plan: Plan, queue: List<Wish>, steps: List<Step>) {
  var plan = first_plan, sitters = List<Sitter>(), current = Day.new(heading, first_plan.layout())
  for step in queue.map(wish => Step.sign_up(wish)) + steps {
    if sitters.is_empty() and step is not :sign_up(_) | :replan(_) { continue }

    var next_plan = plan, wanted = copy sitters
    match step {
      :sign_up(wish) => wanted.push(Sitter { wish, hour: none, is_confirmed: false })
      :revise(pick, wish) => wanted[pick % sitters.size].wish = wish
      :confirm(pick) => wanted[pick % sitters.size].is_confirmed = true
      :cancel(pick) => _ = wanted.remove(pick % sitters.size)
      :replan(changed) => next_plan = changed
    }

    best = fewest_moves(next_plan, wanted, [])
    after = take_step(current, step) else {
      expect best is none
      continue
    }

    expect after.bookings.size == wanted.size
    var moved = 0, hours = Set<Int>()
    for i, booking in after.bookings {
      hour = booking.start / 60
      expect booking.start % 60 == 0 and next_plan.allows(wanted[i], hour) and hours.add(hour)
      if wanted[i].hour is some(was) and was != hour { moved += 1 }
      wanted[i].hour = hour
    }

    // A new plan can unseat several people at once, and then the fewest moves aren't promised.
    expect step is :replan(_) or best == moved
    if step is :sign_up(wish) and moved == 0 {
      expect wanted[sitters.size].hour == earliest_open_hour(plan, sitters, wish)
    }

    expect_notes(after, next_plan, wanted)
    (plan, sitters, current) = (next_plan, wanted, after)
  }
}

test "seating from the list agrees with a full search" (
  plan: Plan,
  booked: List<(Wish, Bool)>,
  line: List<Wish>,
) {
  var listed = Day.new(heading, plan.layout()), sitters = List<Sitter>()
  for (wish, is_confirmed) in booked {
    listed = listed.sign_up(wish.request()) catch _ { continue }
    if is_confirmed { listed = listed.confirm(sitters.size) }
    sitters.push(Sitter { wish, hour: none, is_confirmed })
  }

  for i, booking in listed.bookings { sitters[i].hour = booking.start / 60 }

  // The list is seated afresh as it grows, which shows what its last person adds.
  var left = List<Request>()
  for wish in line {
    listed = listed.add_waiting(wish.request())
    newcomer = Sitter { wish, hour: none, is_confirmed: false }
    best = fewest_moves(plan, sitters + [newcomer], [])
    earliest = earliest_open_hour(plan, sitters, wish)
    if best is none { left.push(wish.request()) } else { sitters.push(newcomer) }

    after = listed.seat_waiting()
    expect after.waiting == left and after.bookings.size == sitters.size
    var moved = 0
    for i, booking in after.bookings {
      hour = booking.start / 60
      expect booking.request == sitters[i].wish.request() and plan.allows(sitters[i], hour)
      expect booking.is_confirmed == sitters[i].is_confirmed
      if sitters[i].hour is some(was) and was != hour { moved += 1 }
      sitters[i].hour = hour
    }

    expect moved == (best else 0)
    if best == 0 { expect sitters[sitters.size - 1].hour == earliest }
  }
}

fn Wish.sitter(self, booking: Booking) -> Sitter {
  Sitter { wish: self, hour: booking.start / 60, is_confirmed: booking.is_confirmed }
}

// The person was booked under one plan. The day that they come back to may have another.
test "taking back a cancellation agrees with a full search" (
  plan: Plan,
  new_plan: Plan?,
  wish: Wish,
  was_confirmed: Bool,
  others: List<(Wish, Bool)>,
) {
  for hour in 0..7 {
    returning = Sitter { wish, hour, is_confirmed: was_confirmed }
    if not plan.allows(returning, hour) { continue }
    canceled = Booking { request: wish.request(), start: hour * 60, is_confirmed: was_confirmed }
    check_taking_back(new_plan else plan, others, returning, canceled)
  }
}

fn check_taking_back(plan: Plan, others: [(Wish, Bool)], returning: Sitter, canceled: Booking) {
  var before = Day.new(heading, plan.layout()), wishes = List<Wish>()
  for (wish, is_confirmed) in others {
    before = before.sign_up(wish.request()) catch _ { continue }
    if is_confirmed { before = before.confirm(wishes.size) }
    wishes.push(wish)
  }

  sitters = List.filled_by(wishes.size, i => wishes[i].sitter(before.bookings[i]))
  at_old_time = fewest_moves(plan, sitters + [Sitter { ..returning, is_confirmed: true }], [])
  at_any_time = if returning.is_confirmed {
    none
  } else {
    fewest_moves(plan, sitters + [Sitter { ..returning, hour: none }], [])
  }

  best = (at_old_time else at_any_time) else {
    expect before.take_back(canceled) fails NoRoom { .. }
    return
  }

  after = before.take_back(canceled)
  expect after.bookings.size == sitters.size + 1
  var moved = 0
  for i, sitter in sitters + [returning] {
    booking = after.bookings[i]
    expect booking.request == sitter.wish.request() and booking.is_confirmed == sitter.is_confirmed
    expect plan.allows(sitter, booking.start / 60)
    if i < sitters.size and sitter.hour != booking.start / 60 { moved += 1 }
  }

  expect moved == best
  expect (after.bookings[sitters.size].start == canceled.start) == (at_old_time is not none)
}
