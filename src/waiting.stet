// The waiting list. A person on it is known by their position, which is one less than their number.
part of day

// Returns the day with this person at the end of the line.
pub fn Day.add_waiting(self, request: Request) -> Day {
  claim result.relists(self, @waiting + [request])

  Day { ..self, waiting: @waiting + [request] }
}

// This day is `before` with another waiting list.
pub spec fn Day.relists(self, before: Day, waiting: [Request]) -> Bool {
  @heading == before.heading
    and @layout == before.layout
    and @bookings == before.bookings
    and @waiting == waiting
}
