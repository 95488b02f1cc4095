// Why one pass down the waiting list is enough: booking or confirming someone never makes room.
part of day

// This day has the slots and the people of `before`. It may have more people, and more confirmed.
pub spec fn Day.includes(self, before: Day) -> Bool {
  @layout == before.layout
    and @bookings.size >= before.bookings.size
    and every i, was in before.bookings {
      @bookings[i].request == was.request
        and (not was.is_confirmed
          or (@bookings[i].is_confirmed and @bookings[i].start == was.start))
    }
}

// However this day's people are rearranged, no newcomer can have this slot.
pub spec fn Day.needs(self, start: Minute) -> Bool {
  every other: Day {
    if other.includes(self) {
      every i in @bookings.size..other.bookings.size { other.bookings[i].start != start }
    }
  }
}

// If a newcomer's slot suited someone who has no room, they could have it in the newcomer's place.
proof fn slot_would_not_suit(before: Day, request: Request, fuller: Day, index: Size) {
  require before.has_no_room_for(request), before.bookings.size <= index
  claim if fuller.includes(before) and index < fuller.bookings.size {
    not suits(before.layout, request, fuller.bookings[index].start)
  }

  if fuller.includes(before)
      and index < fuller.bookings.size
      and suits(before.layout, request, fuller.bookings[index].start) {
    spec count = before.bookings.size
    spec bookings = List.filled_by(count + 1, i => if i < count {
      Booking { ..before.bookings[i], start: fuller.bookings[i].start }
    } else {
      Booking { request, start: fuller.bookings[index].start, is_confirmed: false }
    })

    prove Day { ..before, bookings }.adds(before, request)
  }
}

proof fn slots_are_needed(current: Day, request: Request) {
  require current.has_no_room_for(request)
  claim every start: Minute {
    if suits(current.layout, request, start) { current.needs(start) }
  }

  prove every other: Day {
    every i in current.bookings.size..other.bookings.size {
      not (other.includes(current) and suits(current.layout, request, other.bookings[i].start))
    }
  } by {
    slot_would_not_suit(current, request, other, i)
  }
}

pub proof fn no_room_appears(before: Day, after: Day) {
  require after.includes(before)
  claim every request: Request {
    if before.has_no_room_for(request) { after.has_no_room_for(request) }
  }

  claim every start: Minute {
    if before.needs(start) { after.needs(start) }
  }

  prove every request: Request {
    every other: Day {
      if before.has_no_room_for(request) { not other.adds(after, request) }
    }
  } by {
    slot_would_not_suit(before, request, other, after.bookings.size)
  }
}

proof fn one_is_left(first: Day, current: Day, position: Size, left: [Request]) {
  require position < first.waiting.size, current.adds_all(first, current.added_since(first))
  require first.splits(first.waiting[..position], current.added_since(first), left)
  require current.has_no_room_for(first.waiting[position])
  claim first.splits(
    first.waiting[..position + 1],
    current.added_since(first),
    left + [first.waiting[position]],
  )
}

proof fn one_is_seated(first: Day, was: Day, current: Day, position: Size, left: [Request]) {
  require position < first.waiting.size, was.adds_all(first, was.added_since(first))
  require first.splits(first.waiting[..position], was.added_since(first), left)
  require current.adds(was, first.waiting[position])
  claim current.adds_all(first, current.added_since(first))
  claim first.splits(first.waiting[..position + 1], current.added_since(first), left)
}
