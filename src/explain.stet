// What to tell the coordinator about a change: who it moves, what it did, or why there's no room
// for it.
import ./day { Booking, Day, Request }
import ./layout { Layout, Name }
import ./previews { Preview }
import ./printouts { StrayNote }
import ./times { Minute, Period }

// `index` is the booking's position, since two people may share a name.
pub data Move { index: Size, name: Name, from: Minute, to: Minute }

// The list has everyone whose time differs, once each, and has nothing else.
pub spec fn are_moves(listed: [Move], before: Day, after: Day) -> Bool {
  before.bookings.size <= after.bookings.size
    and (every move in listed {
      move.index < before.bookings.size
        and move.name == before.bookings[move.index].request.name
        and move.from == before.bookings[move.index].start
        and move.to == after.bookings[move.index].start
        and move.from != move.to
    })
    and (every index, was in before.bookings {
      was.start == after.bookings[index].start or any move in listed { move.index == index }
    })
    and listed.all_distinct(move => move.index)
}

// Returns everyone whose time differs. The chain that frees the slot at `freed` comes first, each
// move after the one that takes its slot, and any others follow in order of time.
pub fn moves(before: Day, after: Day, freed: Minute?) -> List<Move> {
  require before.bookings.size <= after.bookings.size
  claim are_moves(result, before, after)

  var found = List<Move>()
  for index, was in before.bookings {
    to = after.bookings[index].start
    if to != was.start {
      found.push(Move { index, name: was.request.name, from: was.start, to })
    }
  }

  places = places_in_chain(found, freed)
  found.sorted_by(move => (places.get(move.from) else found.size, move.from))
}

fn places_in_chain(found: [Move], freed: Minute?) -> Map<Minute, Int> {
  var places = Map<Minute, Int>(), needed = freed
  while found.first_where(each => needed == each.from) is some(move) and not places.has(move.from) {
    places.put(move.from, places.size)
    needed = move.to
  }

  places
}

// Every note has the heading, and the time at which its slot ends.
pub fn changes_every_note(before: Day, after: Day) -> Bool {
  not before.bookings.is_empty()
    and (after.heading != before.heading or after.layout.slot_minutes != before.layout.slot_minutes)
}

// Says what an accepted preview did, and who needs a new note.
pub fn outcome(before: Day, preview: Preview) -> Text {
  after = preview.after
  var done = match preview.change {
    :signup(index) | :revision(index) | :confirmation(index) => {
      booking = after.bookings[index]
      "{booking.request.name} has {times.clock(booking.start)}, and is {booking.status()}."
    }
    :cancellation(index) => "Canceled {before.bookings[index].request.name}'s appointment."
    :undo(index, _) => {
      booking = after.bookings[index]
      "{booking.request.name} is back at {times.clock(booking.start)}, and is {booking.status()}."
    }
    :new_plan => "The day is changed."
    :joining(position) => "{after.waiting[position].name} is waiting, as number {position + 1}."
    :waiting_revision(position) => "Saved {preview.changed.waiting[position].name}'s details."
    :removal(position) => "Took {before.waiting[position].name} off the waiting list."
  }

  seated = preview.seated().map(booking => booking.request.name)
  if not seated.is_empty() {
    done.add(" Seated {seated.join(", ")} from the waiting list.")
  }

  returned: List<Name> = if preview.change is :undo(_, canceled) {
    [canceled.request.name]
  } else {
    []
  }

  names = (returned + seated + preview.moves.map(move => move.name)).join(", ")
  if changes_every_note(before, after) {
    including = if seated.is_empty() { "" } else { ", including {names}" }
    return "{done} Send new notes to everyone{including}."
  }

  if names.is_empty() { done } else { "{done} Send new notes to {names}." }
}

// Says which stray notes were deleted. It leaves out one whose appointment the day does have, which
// was only replaced because a file system had respelled its name.
pub fn stray_report(current: Day, strays: [StrayNote]) -> Text? {
  holders = Map.of(current.bookings, booking => (times.clock(booking.start), booking.request.name))
  unbooked = strays.filter(note => holders.get(note.time) != note.person)
  notes = unbooked.map(note => "{note.person}'s note for {note.time}")
  last = try notes.last()
  if notes.size == 1 {
    return "{last} was deleted, as the saved day has no such appointment."
  }

  others = notes[..notes.size - 1].join(", ")
  "{others} and {last} were deleted, as the saved day has no such appointments."
}

// Says why the request can't be met, and which times could.
pub fn refusal(current: Day, request: Request) -> Text {
  free = times.list_periods(request.free)
  reason = if day.suitable_starts(current.layout, request).is_empty() {
    "No {request.backdrop} slot fits in {free}."
  } else {
    "Each {request.backdrop} slot in those times is held by someone who's confirmed or has nowhere else to go."
  }

  open = open_periods(current, request.backdrop)
  offer = if open.is_empty() { "is fully booked" } else { "is open {times.list_periods(open)}" }
  "No room for {request.name}. {reason} {request.backdrop} {offer}."
}

// Says why a new layout can't be used, given a booking that it has no room for.
pub fn left_out(booking: Booking, layout: Layout) -> Text {
  if booking.is_confirmed { return fixed_in_place(booking) }
  request = booking.request
  free = times.list_periods(request.free)
  reason = if day.suitable_starts(layout, request).is_empty() {
    "No such slot would be left."
  } else {
    "Those slots would all be needed by others."
  }

  "That leaves no room for {request.name}, who needs {request.backdrop} in {free}. {reason}"
}

// Says why a change that doesn't suit a confirmed appointment can't be made.
pub fn fixed_in_place(booking: Booking) -> Text {
  name = booking.request.name
  "{name} is confirmed at {times.clock(booking.start)}, which this change wouldn't allow. A confirmed appointment never moves, so it would have to be canceled first."
}

// Says why a cancellation can't be taken back. It gives the person's details, for a new signup.
pub fn no_way_back(current: Day, canceled: Booking) -> Text {
  request = canceled.request
  free = times.list_periods(request.free)
  who = "{request.name}, who wants {request.backdrop} and is free {free}"
  otherwise = if canceled.is_confirmed {
    "They were confirmed, so they can't be given another time."
  } else {
    "There's no room for them at another time."
  }

  "Can't bring back {who}. {old_time_obstacle(current, canceled)} {otherwise}"
}

// Says what stands in the way, given a canceled booking whose time can't be had.
pub fn old_time_obstacle(current: Day, canceled: Booking) -> Text {
  Booking { request, start, .. } = canceled
  time = times.clock(start)
  if not current.layout.starts_with(request.backdrop).has(start) {
    return "The day no longer has a {request.backdrop} slot at {time}."
  }

  if not day.suitable_starts(current.layout, request).has(start) {
    return "The slot at {time} now runs past their free times."
  }

  holder = current.bookings.first_where(booking => booking.start == start)
    else panic("an open slot that suits them can be had")
  reason = if holder.is_confirmed { "is confirmed" } else { "has nowhere else to go" }
  "{holder.request.name} now has {time}, and {reason}."
}

// Returns the backdrop's open slots, with those that touch joined together.
pub fn open_periods(current: Day, backdrop: Name) -> List<Period> {
  taken = Set.of(current.bookings.map(booking => booking.start))
  var open = List<Period>()
  for slot in current.layout.slots() {
    if slot.backdrop != backdrop or taken.has(slot.period.start) { continue }
    if edit open.last() is some(last) and last.end == slot.period.start {
      last.end = slot.period.end
    } else {
      open.push(slot.period)
    }
  }

  open
}
