// Works out what each change would do to the day. Nothing here keeps or saves one.
import ./day { Booking, Day, Place }
import ./explain { Move }
import ./forms { DayForm, PersonForm, Problem }
import ./layout { Name }
import ./times { Minute }

part promises

// An `index` is in the bookings, and a `position` is in the waiting list.
pub type Change =
  | signup(index: Size)
  | revision(index: Size)
  | confirmation(index: Size)
  | cancellation(index: Size)
  | undo(index: Size, canceled: Booking)
  | new_plan
  | joining(position: Size)
  | waiting_revision(position: Size)
  | removal(position: Size)

// A signup's form has no mistake, but there's no room for it.
pub data TurnedAway { message: Text }

// A change that waits for the coordinator's answer. `changed` has just that change, with nobody
// seated from the list yet. `after` is the very day that accepting it keeps.
pub data Preview { change: Change, changed: Day, after: Day, moves: List<Move> }

// Previews a change that can't make room for anyone who's waiting.
fn Preview.alone(change: Change, changed: Day, moves: [Move] = []) -> Preview {
  Preview { change, changed, after: changed, moves }
}

// Previews a change and the seating that follows it. Its moves are those since `before`.
fn Preview.with_seating(change: Change, before: Day, changed: Day, freed: Minute?) -> Preview {
  claim result.change == change and result.changed == changed and result.has_seating(before)

  after = changed.seat_waiting()
  Preview { change, changed, after, moves: explain.moves(before, after, freed) }
}

// Returns the bookings of those who come off the waiting list.
pub fn Preview.seated(self) -> [Booking] { @after.bookings[@changed.bookings.size..] }

pub fn Preview.seated_indexes(self) -> List<Size> {
  List.filled_by(@seated().size, i => @changed.bookings.size + i)
}

// Whether the person who ends up at this place comes off the waiting list.
pub fn Preview.seats(self, place: Place) -> Bool {
  place is :booked(index) and index >= @changed.bookings.size
}

// Returns where this waiting person ends up.
pub fn Preview.final_place(self, position: Size) -> Place {
  // People are seated in the list's order, and of two with the same request, the first goes first.
  var seated_ahead = 0
  for request in @changed.waiting[..position] {
    if @seated().get(seated_ahead)?.request == request { seated_ahead += 1 }
  }

  is_seated = @seated().get(seated_ahead)?.request == @changed.waiting[position]
  if is_seated {
    :booked(@changed.bookings.size + seated_ahead)
  } else {
    :waiting(position - seated_ahead)
  }
}

// Each of these previews is the Day's own answer to what was typed, so a form that can be read is
// refused only if the Day has no room.
pub fn preview_plan(before: Day, form: DayForm) -> Preview {
  claim if succeeds { result.follows(before) }
  claim if form.heading() returns typed_heading
      and form.layout(chosen_backdrops(before), saved_backdrops(before)) returns typed {
    if before.replan(typed_heading, typed) returns found {
      succeeds and result.changed == found
    } else {
      fails
    }
  }

  heading = form.heading()
  layout = form.layout(chosen_backdrops(before), saved_backdrops(before))
  changed = before.replan(heading, layout) catch refusal {
    fail Problem { message: explain.left_out(before.bookings[refusal.index], layout) }
  }

  Preview.with_seating(:new_plan, before, changed, none)
}

// A backdrop that returns takes its spelling from those who are waiting for it, and so matches.
fn chosen_backdrops(current: Day) -> List<Name> {
  awaited_backdrops(current) + current.bookings.map(booking => booking.request.backdrop)
}

fn saved_backdrops(current: Day) -> List<Name> {
  awaited_backdrops(current) + current.layout.backdrops()
}

fn awaited_backdrops(current: Day) -> List<Name> {
  current.waiting.map(request => request.backdrop)
}

pub fn preview_signup(before: Day, form: PersonForm) -> Preview {
  claim if succeeds { result.follows(before) }
  claim if form.request(before.layout) returns typed {
    if before.sign_up(typed) returns found { succeeds and result.after == found } else { fails }
  }

  request = form.request(before.layout)
  after = before.sign_up(request) catch _ {
    fail TurnedAway { message: explain.refusal(before, request) }
  }

  index = before.bookings.size
  Preview.alone(:signup(index), after, explain.moves(before, after, after.bookings[index].start))
}

// The form may have been retyped since it was refused. If it now fits, this is an ordinary signup.
pub fn preview_joining(before: Day, form: PersonForm) -> Preview {
  claim if succeeds { result.follows(before) }
  claim if form.request(before.layout) returns typed {
    if before.sign_up(typed) returns found {
      succeeds and result.after == found
    } else {
      succeeds and result.after.relists(before, before.waiting + [typed])
    }
  } else {
    fails
  }

  preview_signup(before, form) catch TurnedAway(_) {
    Preview.alone(:joining(before.waiting.size), before.add_waiting(form.request(before.layout)))
  }
}

pub fn preview_revision(before: Day, index: Size, form: PersonForm) -> Preview {
  claim if succeeds { result.follows(before) }
  claim if form.request(before.layout) returns typed {
    if before.revise(index, typed) returns found {
      succeeds and result.changed == found
    } else {
      fails
    }
  }

  request = form.request(before.layout)
  changed = before.revise(index, request) catch _ {
    was = before.bookings[index]
    fail Problem {
      message: if was.is_confirmed {
        explain.fixed_in_place(was)
      } else {
        explain.refusal(before, request)
      },
    }
  }

  Preview.with_seating(:revision(index), before, changed, before.bookings[index].start)
}

pub fn preview_waiting_revision(before: Day, position: Size, form: PersonForm) -> Preview {
  claim if succeeds { result.follows(before) }
  claim if form.request(before.layout) returns typed {
    succeeds and result.changed == before.revise_waiting(position, typed)
  }

  changed = before.revise_waiting(position, form.request(before.layout))
  Preview.with_seating(:waiting_revision(position), before, changed, none)
}

pub fn preview_confirmation(before: Day, index: Size) -> Preview {
  claim result.follows(before) and result.change == :confirmation(index)

  Preview.alone(:confirmation(index), before.confirm(index))
}

pub fn preview_cancellation(before: Day, index: Size) -> Preview {
  claim result.follows(before) and result.change == :cancellation(index)

  rest = before.cancel(index)
  Preview.with_seating(:cancellation(index), rest, rest, none)
}

pub fn preview_removal(before: Day, position: Size) -> Preview {
  claim result.follows(before) and result.change == :removal(position)

  Preview.alone(:removal(position), before.remove_waiting(position))
}

pub fn preview_undo(before: Day, was: Booking) -> Preview {
  claim if succeeds { result.follows(before) }
  claim if succeeds {
    result.change is :undo(_, back) and back.start == was.start and back.has_details_of(was)
  }

  claim if was.respelled(before.layout) returns returning
      and before.take_back(returning) returns found {
    succeeds and result.after == found
  }

  canceled = was.respelled(before.layout)
  after = before.take_back(canceled) catch _ {
    fail Problem { message: explain.no_way_back(before, canceled) }
  }

  index = before.bookings.size
  moves = explain.moves(before, after, after.bookings[index].start)
  Preview.alone(:undo(index, canceled), after, moves)
}
