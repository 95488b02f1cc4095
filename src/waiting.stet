// The waiting list. A person on it is known by their position, which is one less than their number.
part of day

// Returns the day with this person at the end of the line.
pub fn Day.add_waiting(self, request: Request) -> Day {
  claim result.relists(self, @waiting + [request])

  Day { ..self, waiting: @waiting + [request] }
}

// Returns the day with one waiting person's request replaced. They keep their place.
pub fn Day.revise_waiting(self, position: Size, request: Request) -> Day {
  require position < @waiting.size
  claim result.relists(self, @waiting.with_item_at(position, request))

  var waiting = copy @waiting
  waiting[position] = request
  Day { ..self, waiting }
}

// Returns the day without this waiting person. Those behind them move up.
pub fn Day.remove_waiting(self, position: Size) -> Day {
  require position < @waiting.size
  claim result.relists(self, @waiting.without(position))

  var waiting = copy @waiting
  _ = waiting.remove(position)
  Day { ..self, waiting }
}

// This day is `before` with another waiting list.
pub spec fn Day.relists(self, before: Day, waiting: [Request]) -> Bool {
  @heading == before.heading
    and @layout == before.layout
    and @bookings == before.bookings
    and @waiting == waiting
}

// Goes down the list, and signs up each person for whom there's room. Their bookings come after the
// others, in the order of the list.
pub fn Day.seat_waiting(self) -> Day {
  var current = Day { ..self, waiting: [] }, left = List<Request>()

  // A slot that can't be freed for one person can't be freed for a later one. So however long the
  // list is, no more searches fail than there are slots.
  var locked = Set<Minute>()
  for request in @waiting {
    starts = suitable_starts(@layout, request)
    if starts.all(start => locked.has(start)) {
      left.push(request)
      continue
    }

    current = current.sign_up(request) catch _ {
      locked.extend(starts)
      left.push(request)
      continue
    }
  }

  Day { ..current, waiting: left }
}
