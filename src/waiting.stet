// The waiting list. A person on it is known by their position, which is one less than their number.
part of day

// Returns the day with this person at the end of the line.
pub fn Day.add_waiting(self, request: Request) -> Day {
  claim result.relists(self, @waiting + [request])

  Day { ..self, waiting: @waiting + [request] }
}

// Returns the day with one waiting person's request replaced. They keep their place.
pub fn Day.revise_waiting(self, position: Size, request: Request) -> Day {
  require position < @waiting.size
  claim result.relists(self, @waiting.with_item_at(position, request))

  var waiting = copy @waiting
  waiting[position] = request
  Day { ..self, waiting }
}

// Returns the day without this waiting person. Those behind them move up.
pub fn Day.remove_waiting(self, position: Size) -> Day {
  require position < @waiting.size
  claim result.relists(self, @waiting.without(position))

  var waiting = copy @waiting
  _ = waiting.remove(position)
  Day { ..self, waiting }
}

// This day is `before` with another waiting list.
pub spec fn Day.relists(self, before: Day, waiting: [Request]) -> Bool {
  @heading == before.heading
    and @layout == before.layout
    and @bookings == before.bookings
    and @waiting == waiting
}

// Goes down the list, and signs up each person for whom there's room. Their bookings come after the
// others, in the order of the list.
pub fn Day.seat_waiting(self) -> Day {
  claim result.serves(self)
  claim result.bookings.size > @bookings.size or result.bookings == @bookings

  // Nobody waits for nothing, and nobody is lost or counted twice.
  claim result.has_no_room_for_waiting()
  claim result.bookings.size + result.waiting.size == @bookings.size + @waiting.size

  var current = Day { ..self, waiting: [] }, left = List<Request>()

  // A slot that can't be freed for one person can't be freed for a later one. So however long the
  // list is, no more searches fail than there are slots.
  var locked = Set<Minute>()
  for position, request in @waiting {
    invariant current.heading == @heading and current.adds_all(self, current.added_since(self))
    invariant @splits(@waiting[..position], current.added_since(self), left)
    invariant current.bookings.size + left.size == @bookings.size + position
    invariant current.bookings.size > @bookings.size or current.bookings == @bookings
    invariant every start: Minute {
      if locked.has(start) { current.needs(start) }
    }

    invariant every passed in left { current.has_no_room_for(passed) }

    spec was = current
    starts = suitable_starts(@layout, request)
    if starts.all(start => locked.has(start)) {
      prove current.has_no_room_for(request)
      proof one_is_left(self, current, position, left)
      left.push(request)
      continue
    }

    current = current.sign_up(request) catch _ {
      proof one_is_left(self, current, position, left)
      proof slots_are_needed(current, request)
      locked.extend(starts)
      left.push(request)
      continue
    }

    proof one_is_seated(self, was, current, position, left)
    proof no_room_appears(was, current)
  }

  Day { ..current, waiting: left }
}

// This day is `before`, after each person on its list has had their turn.
pub spec fn Day.serves(self, before: Day) -> Bool {
  @heading == before.heading
    and @adds_all(before, @added_since(before))
    and before.splits(before.waiting, @added_since(before), @waiting)
}

// Each person in `line` is in either `seated` or `left`, and both keep its order. Someone is left
// only if they can't fit with just those who were seated ahead of them, whoever is behind.
pub spec fn Day.splits(self, line: [Request], seated: [Request], left: [Request]) -> Bool {
  last = line.last() else return seated.is_empty() and left.is_empty()
  ahead = line[..line.size - 1]
  (seated.last() == last and @splits(ahead, seated[..seated.size - 1], left))
    or (left.last() == last
      and @has_no_room_for_all(seated + [last])
      and @splits(ahead, seated, left[..left.size - 1]))
}

// This day has the slots and the people of `before`, and then these newcomers, who are flexible.
pub spec fn Day.adds_all(self, before: Day, newcomers: [Request]) -> Bool {
  count = before.bookings.size
  @layout == before.layout
    and @bookings.size == count + newcomers.size
    and every i, booking in @bookings {
      if i < count {
        booking.keeps(before.bookings[i])
      } else {
        booking.request == newcomers[i - count] and not booking.is_confirmed
      }
    }
}

pub spec fn Day.added_since(self, before: Day) -> [Request] {
  if @bookings.size < before.bookings.size { return [] }
  @bookings[before.bookings.size..].map(booking => booking.request)
}

// No rearrangement of the unconfirmed people makes room for this person.
pub spec fn Day.has_no_room_for(self, request: Request) -> Bool {
  every other: Day { not other.adds(self, request) }
}

pub spec fn Day.has_no_room_for_all(self, newcomers: [Request]) -> Bool {
  every other: Day { not other.adds_all(self, newcomers) }
}

pub spec fn Day.has_no_room_for_waiting(self) -> Bool {
  every request in @waiting { @has_no_room_for(request) }
}
