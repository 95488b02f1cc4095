// Why a shortest chain moves as few people as any assignment does. Those who are nearer to the
// newcomer than some depth have one slot too few between them, so any assignment has to unseat
// someone at that depth. That holds at each depth up to the chain's length.
part of matching

spec fn Search.depth(self, at: Int) -> Int { @depths.get(@asked.get(at) else 0) else 0 }

spec fn Chain.length(self) -> Int { @search.depth(@last) }

spec fn Search.has_depths(self, people: [Person]) -> Bool {
  @depths.size == people.size
    and @depth(0) == 0
    and every at in 1..@asked_by.size { @depth(at) == @depth(@asked_by[at]) + 1 <= at }
}

// People are asked in order of depth, and nobody is more than one deeper than the `next` to be
// tried.
spec fn Search.is_breadth_first(self, next: Size) -> Bool {
  every at in 0..@asked.size {
    (every earlier in 0..at { @depth(earlier) <= @depth(at) })
      and (next >= @asked.size or @depth(at) <= @depth(next) + 1)
  }
}

// Each of these slots is held by someone who is no deeper than `limit`.
spec fn are_held_within(slots: [Minute], board: Board, depths: [Size], limit: Int) -> Bool {
  every slot in slots {
    board.holders.get(slot) is some(some(holder))
      and holder < depths.size
      and depths[holder] <= limit
  }
}

// Nobody who is less deep than `length` can use a vacant slot, or skip a depth.
spec fn is_full_below(people: [Person], board: Board, depths: [Size], length: Int) -> Bool {
  depths.size == people.size and every i, person in people {
    if depths[i] < length {
      are_held_within(person.options, board, depths, depths[i] + 1)
    }
  }
}

spec fn as_slots(starts: [Minute]) -> [Minute?] { starts.map(start => some(start)) }

spec fn is_unseated(before: [Minute?], after: [Minute?], i: Int) -> Bool {
  0 <= i < before.size and i < after.size and is_moved(before[i], after[i])
}

spec fn unseated(before: [Minute?], after: [Minute?]) -> Int {
  range_list(0, before.size).count(i => is_unseated(before, after, i))
}

// Every assignment takes at least this many people out of the slots that they hold.
spec fn must_unseat(people: [Person], held: [Minute?], least: Int) -> Bool {
  every other: List<Minute> {
    if is_assignment(people, other) { least <= unseated(held, as_slots(other)) }
  }
}

proof fn one_move_unseats_one(before: [Minute?], now: [Minute?], person: Size, slot: Minute) {
  require person < before.size == now.size

  spec after = now.with_item_at(person, slot)
  claim unseated(before, after) <= unseated(before, now) + Int(before[person] is not none)
}

proof fn no_shorter_chain(
  people: [Person],
  board: Board,
  depths: [Size],
  newcomer: Size,
  length: Int,
) {
  require board.is_sound(people), is_full_below(people, board, depths, length), length >= 0
  require newcomer < people.size, board.slots[newcomer] is none, depths[newcomer] == 0
  claim must_unseat(people, board.slots, length)

  prove every other: List<Minute> {
    if is_assignment(people, other) { length <= unseated(board.slots, as_slots(other)) }
  } by {
    spec movers =
      range_list(0, board.slots.size).filter(i => is_unseated(board.slots, as_slots(other), i))
    spec reached = movers.map(i => Int(depths.get(i) else 0))
    prove every depth in 1..length + 1 { reached.has(depth) } by {
      someone_is_unseated_at(people, board, depths, newcomer, other, depth)
    }

    pigeonhole(range_list(1, length + 1), depth => depth, reached)
  }
}

proof fn someone_is_unseated_at(
  people: [Person],
  board: Board,
  depths: [Size],
  newcomer: Size,
  starts: [Minute],
  depth: Int,
) {
  require board.is_sound(people), is_full_below(people, board, depths, depth), depth > 0
  require newcomer < people.size, board.slots[newcomer] is none, depths[newcomer] == 0
  require is_assignment(people, starts)
  claim any i in 0..people.size {
    depths[i] == depth and is_unseated(board.slots, as_slots(starts), i)
  }

  // Otherwise, those who are less deep would all fit in the slots that they hold now.
  if every i in 0..people.size {
    depths[i] != depth or not is_unseated(board.slots, as_slots(starts), i)
  } {
    spec group = range_list(0, people.size).filter(i => (depths.get(i) else depth) < depth)
    prove every i in 0..people.size { group.has(i) == (depths[i] < depth) }
    prove every i in 0..people.size {
      if depths[i] < depth {
        board.holders[starts[i]] is some(holder) and depths[holder] < depth
      }
    }

    pigeonhole(group, i => Int(board.holders[starts.get(i) else 0] else 0), group)
    prove group.has(newcomer)
  }
}

spec fn are_settled_slots(people: [Person], held: [Minute?]) -> Bool {
  held.size == people.size and every i, person in people {
    held[i] == if person.is_settled() { person.current } else { none }
  }
}

spec fn has_to_move(people: [Person], i: Int) -> Bool {
  0 <= i < people.size and people[i].current is not none and not people[i].is_settled()
}

// Those whose slots no longer suit them move in every assignment, so only the others matter.
proof fn moves_add_up(people: [Person], held: [Minute?], starts: [Minute]) {
  require are_settled_slots(people, held), is_assignment(people, starts)
  claim moved(people, starts)
    == unseated(held, as_slots(starts))
      + range_list(0, people.size).count(i => has_to_move(people, i))
}

proof fn unseating_fewest_is_fewest(people: [Person], held: [Minute?], starts: [Minute]) {
  require are_settled_slots(people, held), is_assignment(people, starts)
  require must_unseat(people, held, unseated(held, as_slots(starts)))
  claim moves_fewest(people, starts)

  moves_add_up(people, held, starts)
  prove every other: List<Minute> {
    if is_assignment(people, other) { moved(people, starts) <= moved(people, other) }
  } by {
    moves_add_up(people, held, other)
  }
}

proof fn leaving_settled_is_fewest(people: [Person], starts: [Minute]) {
  require is_assignment(people, starts), leaves_settled(people, starts)
  claim moves_fewest(people, starts)
}
