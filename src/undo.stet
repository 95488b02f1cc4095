// Taking back a cancellation. The day may have changed since, so the person is fitted in afresh.
part of day

// Returns the day with the canceled person as its last booking. They get their old time if it can
// be had. Otherwise someone who's flexible is signed up again, and isn't turned away if there's
// room.
pub fn Day.take_back(self, canceled: Booking) -> Day {
  claim if succeeds { result.takes_back(self, canceled) }
  claim if fails {
    every other: Day { not other.brings_back(self, canceled) }
  }

  claim if succeeds {
    every other: Day {
      if other.restores(self, canceled) { result.moved_since(self) <= other.moved_since(self) }
    }
  }

  // Someone who gets another time moves as few people as any way back would.
  claim if succeeds and not result.restores(self, canceled) {
    every other: Day {
      if other.brings_back(self, canceled) { result.moved_since(self) <= other.moved_since(self) }
    }
  }

  @restore(canceled) catch refusal {
    if canceled.is_confirmed { fail refusal }
    @sign_up(canceled.request)
  }
}

// This day brings the person back, at their old time if any rearrangement would free that.
pub spec fn Day.takes_back(self, before: Day, canceled: Booking) -> Bool {
  @brings_back(before, canceled)
    and @heading == before.heading
    and @waiting == before.waiting
    and (@restores(before, canceled) or every other: Day { not other.restores(before, canceled) })
}

// This day has the slots and the people of `before`, and then the person who was canceled. Anyone
// who was confirmed has their old time.
pub spec fn Day.brings_back(self, before: Day, canceled: Booking) -> Bool {
  @layout == before.layout
    and @bookings.size == before.bookings.size + 1
    and (every i, was in before.bookings { @bookings[i].keeps(was) })
    and @bookings[before.bookings.size].keeps(canceled)
}

// Returns the day with this booking as its last, just as it was. Flexible people move to free its
// slot.
fn Day.restore(self, canceled: Booking) -> Day {
  claim if succeeds { result.restores(self, canceled) }
  claim if succeeds { result.heading == @heading and result.waiting == @waiting }
  claim if fails {
    every other: Day { not other.restores(self, canceled) }
  }

  claim if succeeds {
    every other: Day {
      if other.restores(self, canceled) { result.moved_since(self) <= other.moved_since(self) }
    }
  }

  Booking { request, start, is_confirmed } = canceled
  entries = @entries() + [Entry { request, start: none, is_confirmed, fixed_at: start }]
  proof moves_agree(self, entries)
  arrange(@heading, @layout, entries, @waiting)
}

// This day brings the person back at their old time.
pub spec fn Day.restores(self, before: Day, canceled: Booking) -> Bool {
  @brings_back(before, canceled) and @bookings[before.bookings.size].start == canceled.start
}

// Returns the booking with its backdrop as this layout spells it. Once nobody has chosen a
// backdrop, a change to the day may give it another case.
pub fn Booking.respelled(self, layout: Layout) -> Booking {
  claim result.start == @start and result.has_details_of(self)
  claim if layout.backdrops().has(@request.backdrop) { result == self }

  offered = layout.backdrops()
  if offered.has(@request.backdrop) { return self }
  key = unicode.name_key(@request.backdrop)
  backdrop = offered.first_where(name => unicode.name_key(name) == key) else return self
  Booking { ..self, request: Request { ..@request, backdrop } }
}

// It has the same name, backdrop, free times and status. The backdrop may differ in case.
pub spec fn Booking.has_details_of(self, was: Booking) -> Bool {
  @request.name == was.request.name
    and unicode.name_key(@request.backdrop) == unicode.name_key(was.request.backdrop)
    and @request.free == was.request.free
    and @is_confirmed == was.is_confirmed
}
