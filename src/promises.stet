// What a preview promises, and which days may be kept once it's accepted. Only claims use these.
part of previews

// The preview makes the change that it names to this day, and then seats whoever that may have made
// room for. Its list of moves is exact.
pub spec fn Preview.follows(self, before: Day) -> Bool {
  match @change {
    :signup(index) => index == before.bookings.size < @after.bookings.size
      and @after.adds(before, @after.bookings[index].request)
      and @after.waiting == before.waiting
      and @after == @changed
      and explain.are_moves(@moves, before, @after)
    :revision(index) => index < @changed.bookings.size
      and @changed.revises(before, index, @changed.bookings[index].request)
      and @changed.waiting == before.waiting
      and @has_seating(before)
    :new_plan => @changed.replans(before, @changed.layout)
      and @changed.waiting == before.waiting
      and @has_seating(before)
    :confirmation(index) => @after.confirms(before, index) and @affects_nobody_else()
    :cancellation(index) => @changed.cancels(before, index) and @has_seating(@changed)
    :undo(index, canceled) => index == before.bookings.size
      and @after.takes_back(before, canceled)
      and @after == @changed
      and explain.are_moves(@moves, before, @after)
    :joining(position) => position == before.waiting.size < @after.waiting.size
      and @after.relists(before, before.waiting + [@after.waiting[position]])
      and before.has_no_room_for(@after.waiting[position])
      and @affects_nobody_else()
    :waiting_revision(position) => position < before.waiting.size == @changed.waiting.size
      and @changed.relists(
        before,
        before.waiting.with_item_at(position, @changed.waiting[position]),
      )
      and @has_seating(before)
    :removal(position) => position < before.waiting.size
      and @after.relists(before, before.waiting.without(position))
      and @affects_nobody_else()
  }
}

// Each waiting person has had their turn. If none was seated, that moved nobody.
pub spec fn Preview.has_seating(self, before: Day) -> Bool {
  @after.serves(@changed)
    and @after.has_no_room_for_waiting()
    and headcount(@after, none) == headcount(@changed, none)
    and (@after.bookings.size > @changed.bookings.size or @after.bookings == @changed.bookings)
    and explain.are_moves(@moves, before, @after)
}

pub spec fn Preview.affects_nobody_else(self) -> Bool { @after == @changed and @moves.is_empty() }

pub spec fn headcount(current: Day?, canceled: Booking?) -> Int {
  people = if current is some(kept) { kept.bookings.size + kept.waiting.size } else { 0 }
  people + Int(canceled is not none)
}

pub spec fn may_keep(current: Day?, preview: Preview?, next: Day) -> Bool {
  // The first day needs no preview.
  was = current else return next.bookings.is_empty() and next.waiting.is_empty()
  preview is some(shown)
    and shown.offers(next)
    and keeps_promises(was, shown.change, next)
    and strands_nobody(was, next)
}

// `next` is the previewed day, in which a newcomer may also have been confirmed.
pub spec fn Preview.offers(self, next: Day) -> Bool {
  next == @after or (@change is :signup(index) and next.confirms(@after, index))
}

// Nobody is dropped, and no confirmed appointment moves or becomes flexible. Only a booking that's
// being canceled may go, and only one that's being edited may get another request.
pub spec fn keeps_promises(current: Day, change: Change, next: Day) -> Bool {
  every i, was in current.bookings {
    position = if change is :cancellation(index) and index < i { i - 1 } else { i }
    change == :cancellation(i)
      or (next.bookings.get(position) is some(now)
        and (now.request == was.request or change == :revision(i))
        and (not was.is_confirmed or (now.is_confirmed and now.start == was.start)))
  }
}

// Nobody comes to be waiting for whom there's room. Only an edited day.json can start out that way.
pub spec fn strands_nobody(current: Day, next: Day) -> Bool {
  next.has_no_room_for_waiting() or not current.has_no_room_for_waiting()
}

pub proof fn offered_day_may_be_kept(current: Day, shown: Preview, next: Day) {
  require shown.follows(current), shown.offers(next)
  claim keeps_promises(current, shown.change, next)
  claim strands_nobody(current, next)

  if shown.change is :signup(_) | :undo(_, _) | :confirmation(_) | :joining(_) | :removal(_) {
    day.no_room_appears(current, next)
  }
}
