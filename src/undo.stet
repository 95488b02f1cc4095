// Taking back a cancellation. The day may have changed since, so the person is fitted in afresh.
part of day

// Returns the day with this booking as its last, just as it was. Flexible people move to free its
// slot.
pub fn Day.restore(self, canceled: Booking) -> Day {
  claim if succeeds { result.restores(self, canceled) }
  claim if succeeds { result.heading == @heading and result.waiting == @waiting }
  claim if fails {
    every other: Day { not other.restores(self, canceled) }
  }

  claim if succeeds {
    every other: Day {
      if other.restores(self, canceled) { result.moved_since(self) <= other.moved_since(self) }
    }
  }

  Booking { request, start, is_confirmed } = canceled
  entries = @entries() + [Entry { request, start: none, is_confirmed, fixed_at: start }]
  proof moves_agree(self, entries)
  arrange(@heading, @layout, entries, @waiting)
}

// This day has the slots and the people of `before`, and then this very booking.
pub spec fn Day.restores(self, before: Day, canceled: Booking) -> Bool {
  @layout == before.layout
    and @bookings.size == before.bookings.size + 1
    and (every i, was in before.bookings { @bookings[i].keeps(was) })
    and @bookings[before.bookings.size] == canceled
}
