// The day's appointments and their rules. Each change returns a new Day, so that it can be
// previewed before it's kept.
import json { Json }
import unicode
import ./layout { Layout, Line, Name, Slot, SlotMinutes }
import ./matching
import ./times { Minute, Period, minutes_per_day }

part waiting, undo, proofs/day, proofs/waiting

// What's printed at the top of the running order and of each note.
pub data Heading { title: Name, details: Line }

// What a person asked for. Their free periods may touch or overlap, and be in any order.
pub data Request { name: Name, backdrop: Name, free: List<Period> }

// A person who isn't confirmed is flexible, and may be moved.
pub data Booking { request: Request, start: Minute, is_confirmed: Bool }

pub fn Booking.status(self) -> Str {
  if @is_confirmed { "confirmed" } else { "flexible" }
}

pub type Day {
  pub readonly heading: Heading,
  pub readonly layout: Layout,
  pub readonly bookings: List<Booking>,
  // Those for whom there's no room, with the first in line first.
  pub readonly waiting: List<Request> = [],
}
  claim every booking in @bookings {
    is_free(booking.request.free, booking.start, @layout.slot_minutes)
  },
    "someone is booked outside their free times"
  // allow(slow-guard): a day has room for at most 1,440 blocks.
  claim every booking in @bookings { @layout.offers(booking.start, booking.request.backdrop) },
    "someone isn't in a slot that has their backdrop"
  // allow(slow-guard): a day has room for at most 1,440 bookings.
  claim every i, booking in @bookings {
    every j in 0..i { @bookings[j].start != booking.start }
  },
    "two people have the same slot"

pub Day is Json { is_saved = true }

// Every minute of the appointment is in one of the free periods.
pub spec fn is_free(free: [Period], start: Int, minutes: Int) -> Bool {
  every minute in start..start + minutes {
    any period in free { period.start <= minute < period.end }
  }
}

// The photographer is never expected in two places at once, even across blocks.
pub proof fn appointments_never_overlap(day: Day, first: Size, second: Size) {
  require first < second < day.bookings.size
  claim (day.bookings[first].start - day.bookings[second].start).abs() >= day.layout.slot_minutes
}

// Where a person is: at an `index` in the bookings, or a `position` in the waiting list.
pub type Place = booked(index: Size) | waiting(position: Size)

pub fn Day.request_at(self, place: Place) -> read Request {
  match place {
    :booked(index) => @bookings[index].request
    :waiting(position) => @waiting[position]
  }
}

// `holder` is the position of the slot's booking, or none if the slot is open.
pub data Row { slot: Slot, holder: Size? }

// Returns the running order, from which both the screen and the printout are drawn.
pub fn Day.rows(self) -> List<Row> {
  claim @layout.is_cut_into(result.map(row => row.slot))

  // Each booked person is in exactly one row.
  claim every index in 0..@bookings.size { result.count(row => row.holder == index) == 1 }
  claim result.count(row => row.holder is not none) == @bookings.size

  // That row has their time, and the backdrop that they asked for.
  claim every row in result {
    if row.holder is some(index) {
      index < @bookings.size
        and row.slot.period.start == @bookings[index].start
        and row.slot.backdrop == @bookings[index].request.backdrop
    }
  }

  var holders = List.filled<Size?>(minutes_per_day + 1, none)
  for index, booking in @bookings {
    invariant every done in 0..index { holders[@bookings[done].start] == done }
    invariant every start, holder in holders {
      if holder is some(done) { done < index and @bookings[done].start == start }
    }

    holders[booking.start] = index
  }

  rows = @layout.slots().map(slot => Row { slot, holder: holders[slot.period.start] })

  proof each_is_counted_once(rows, @bookings.size)
  rows
}

// Nothing makes room for the booking at `index`, which for a newcomer is one past the last.
pub data NoRoom { index: Size }

pub fn Day.new(heading: Heading, layout: Layout) -> Day { Day { heading, layout, bookings: [] } }

// Returns the day with the newcomer as its last booking, and still flexible.
pub fn Day.sign_up(self, request: Request) -> Day {
  claim if succeeds { result.adds(self, request) and result.heading == @heading }
  claim if succeeds { result.waiting == @waiting }
  claim if fails {
    every other: Day { not other.adds(self, request) }
  }

  claim if succeeds {
    every other: Day {
      if other.adds(self, request) and other.disturbs_nobody(self) { result.disturbs_nobody(self) }
    }
  }

  claim if succeeds {
    every other: Day {
      if other.adds(self, request) { result.moved_since(self) <= other.moved_since(self) }
    }
  }

  newcomer = Entry { request, start: none, is_confirmed: false, fixed_at: none }
  entries = @entries() + [newcomer]
  proof moves_agree(self, entries)
  arrange(@heading, @layout, entries, @waiting)
}

// This day has the slots and the people of `before`, and one more person.
pub spec fn Day.adds(self, before: Day, request: Request) -> Bool {
  @layout == before.layout
    and @bookings.size == before.bookings.size + 1
    and (every i, was in before.bookings { @bookings[i].keeps(was) })
    and @bookings[before.bookings.size].request == request
    and not @bookings[before.bookings.size].is_confirmed
}

// Returns the day with one person's request replaced. They keep their slot if it still suits them.
pub fn Day.revise(self, index: Size, request: Request) -> Day {
  require index < @bookings.size
  claim if succeeds {
    result.revises(self, index, request)
      and result.heading == @heading
      and result.waiting == @waiting
  }

  claim if fails {
    every other: Day { not other.revises(self, index, request) }
  }

  claim if succeeds {
    every other: Day {
      if other.revises(self, index, request) and other.disturbs_nobody(self) {
        result.disturbs_nobody(self)
      }
    }
  }

  claim if succeeds {
    every other: Day {
      if other.revises(self, index, request) { result.moved_since(self) <= other.moved_since(self) }
    }
  }

  var entries = @entries()
  entries[index].request = request
  proof moves_agree(self, entries)
  arrange(@heading, @layout, entries, @waiting)
}

// This day has the slots and the people of `before`, one of whom now has this request.
pub spec fn Day.revises(self, before: Day, index: Size, request: Request) -> Bool {
  @layout == before.layout
    and @bookings.size == before.bookings.size
    and every i, was in before.bookings {
      @bookings[i].keeps(if i == index { Booking { ..was, request } } else { was })
    }
}

// Returns the day with the same people in new slots.
pub fn Day.replan(self, heading: Heading, layout: Layout) -> Day {
  claim if succeeds { result.replans(self, layout) and result.heading == heading }
  claim if succeeds { result.waiting == @waiting }
  claim if fails {
    every other: Day { not other.replans(self, layout) }
  }

  claim if succeeds {
    every other: Day {
      if other.replans(self, layout) and other.disturbs_nobody(self) {
        result.disturbs_nobody(self)
      }
    }
  }

  arrange(heading, layout, @entries(), @waiting)
}

// This day has the people of `before`, in this layout.
pub spec fn Day.replans(self, before: Day, layout: Layout) -> Bool {
  @layout == layout
    and @bookings.size == before.bookings.size
    and every i, was in before.bookings { @bookings[i].keeps(was) }
}

// It's the same person's booking, and if that was confirmed it hasn't moved.
pub spec fn Booking.keeps(self, was: Booking) -> Bool {
  @request == was.request
    and @is_confirmed == was.is_confirmed
    and (not was.is_confirmed or @start == was.start)
}

// Everyone has the time that they had in `before`, unless it no longer suits them.
pub spec fn Day.disturbs_nobody(self, before: Day) -> Bool {
  before.bookings.size <= @bookings.size and every i, was in before.bookings {
    if suits(@layout, @bookings[i].request, was.start) { @bookings[i].start == was.start }
  }
}

// How many of the people in `before` have another time in this day.
pub spec fn Day.moved_since(self, before: Day) -> Int {
  range_list(0, before.bookings.size)
    .count(i => @bookings.get(i)?.start != before.bookings.get(i)?.start)
}

pub spec fn suits(layout: Layout, request: Request, start: Minute) -> Bool {
  layout.offers(start, request.backdrop) and is_free(request.free, start, layout.slot_minutes)
}

// Returns the start of each slot that suits the request, whether or not it's taken.
pub fn suitable_starts(layout: Layout, request: Request) -> List<Minute> {
  claim every start: Minute { result.has(start) == suits(layout, request, start) }

  layout.starts_with(request.backdrop)
    .filter(start => covers(request.free, start, layout.slot_minutes))
}

fn covers(free: [Period], start: Minute, minutes: SlotMinutes) -> Bool {
  claim result == is_free(free, start, minutes)

  var reached: Int = start
  while reached < start + minutes {
    period = free.first_where(each => each.start <= reached < each.end) else return false
    reached = period.end
  }

  true
}

// Someone who needs a slot. `start` is the one that they have now, and `fixed_at` is the only one
// that they may be given, if they have no choice.
type Entry { request: Request, start: Minute?, is_confirmed: Bool, fixed_at: Minute? }

fn Day.entries(self) -> List<Entry> {
  @bookings.map(booking => Entry {
    request: booking.request,
    start: booking.start,
    is_confirmed: booking.is_confirmed,
    fixed_at: if booking.is_confirmed { booking.start } else { none },
  })
}

// A confirmed person's only option is the slot that they have, so no chain can move them.
fn Entry.options(self, layout: Layout) -> List<Minute> {
  claim every start: Minute { result.has(start) == @can_take(layout, start) }

  starts = suitable_starts(layout, @request)
  only = @fixed_at else return starts
  starts.filter(start => start == only)
}

spec fn Entry.can_take(self, layout: Layout, start: Minute) -> Bool {
  suits(layout, @request, start) and (@fixed_at is none or @fixed_at == start)
}

spec fn Day.seats(self, layout: Layout, entries: [Entry]) -> Bool {
  @layout == layout and @bookings.size == entries.size and every i, entry in entries {
    @bookings[i].request == entry.request
      and @bookings[i].is_confirmed == entry.is_confirmed
      and (entry.fixed_at is none or entry.fixed_at == @bookings[i].start)
  }
}

spec fn Day.leaves_settled(self, entries: [Entry]) -> Bool {
  @bookings.size == entries.size and every i, entry in entries {
    if entry.is_settled(@layout) { entry.start == @bookings[i].start }
  }
}

spec fn Day.moved(self, entries: [Entry]) -> Int {
  range_list(0, entries.size)
    .count(i => matching.is_moved(entries.get(i)?.start, @bookings.get(i)?.start))
}

spec fn Entry.is_settled(self, layout: Layout) -> Bool {
  @start is some(start) and @can_take(layout, start)
}

spec fn has_one_to_place(layout: Layout, entries: [Entry]) -> Bool {
  every i, entry in entries {
    every j in 0..i {
      entries[j].start != entry.start
        and (entries[j].is_settled(layout) or entry.is_settled(layout))
    }
  }
}

// Every change that can move someone goes through here.
fn arrange(heading: Heading, layout: Layout, entries: [Entry], waiting: [Request]) -> Day {
  claim if succeeds { result.seats(layout, entries) and result.heading == heading }
  claim if succeeds { result.waiting == waiting }
  claim if fails {
    every other: Day { not other.seats(layout, entries) }
  }

  claim if succeeds {
    every other: Day {
      if other.seats(layout, entries) and other.leaves_settled(entries) {
        result.leaves_settled(entries)
      }
    }
  }

  claim if succeeds and has_one_to_place(layout, entries) {
    every other: Day {
      if other.seats(layout, entries) { result.moved(entries) <= other.moved(entries) }
    }
  }

  people =
    entries.map(entry => matching.Person { options: entry.options(layout), current: entry.start })
  starts = matching.assign(people) catch refusal {
    prove every other: Day { not other.seats(layout, entries) } by {
      prove not matching.is_assignment(people, other.bookings.map(booking => booking.start))
    }

    fail NoRoom { index: refusal.person }
  }

  prove every other: Day {
    if other.seats(layout, entries) and other.leaves_settled(entries) {
      matching.leaves_settled(people, starts)
    }
  } by {
    prove matching.is_assignment(people, other.bookings.map(booking => booking.start))
  }

  bookings = List.filled_by(entries.size, i => Booking {
    request: entries[i].request,
    start: starts[i],
    is_confirmed: entries[i].is_confirmed,
  })

  prove if has_one_to_place(layout, entries) { matching.has_one_to_place(people) }
  prove bookings.map(booking => booking.start) == starts
  prove every other: Day {
    if other.seats(layout, entries) {
      others = other.bookings.map(booking => booking.start)
      matching.is_assignment(people, others)
        and other.moved(entries) == matching.moved(people, others)
    }
  }

  Day { heading, layout: copy layout, bookings, waiting }
}

// Returns the day with this booking fixed at its time for good.
pub fn Day.confirm(self, index: Size) -> Day {
  require index < @bookings.size
  claim result.confirms(self, index)

  var bookings = copy @bookings
  bookings[index].is_confirmed = true
  Day { ..self, bookings }
}

pub spec fn Day.confirms(self, before: Day, index: Size) -> Bool {
  @heading == before.heading
    and @layout == before.layout
    and @waiting == before.waiting
    and index < before.bookings.size
    and @bookings == before.bookings.with_item_at(index, Booking {
      ..before.bookings[index],
      is_confirmed: true,
    })
}

// Returns the day without this booking. Nobody else moves.
pub fn Day.cancel(self, index: Size) -> Day {
  require index < @bookings.size
  claim result.cancels(self, index)

  var bookings = copy @bookings
  _ = bookings.remove(index)
  Day { ..self, bookings }
}

pub spec fn Day.cancels(self, before: Day, index: Size) -> Bool {
  @heading == before.heading
    and @layout == before.layout
    and @waiting == before.waiting
    and index < before.bookings.size
    and @bookings == before.bookings.without(index)
}
