// What the search keeps true, and why a search that fails shows that there's no assignment.
part of matching

// The two tables agree, and everyone who has a slot can use it.
spec fn Board.is_sound(self, people: [Person]) -> Bool {
  @slots.size == people.size
    and @holders.size == minutes_per_day + 1
    and (every i, held in @slots {
      if held is some(slot) { people[i].options.has(slot) and @holders[slot] == i }
    })
    and (every slot, holder in @holders {
      if holder is some(i) { i < people.size and @slots[i] == slot }
    })
}

// Nobody is asked twice, and each is asked by someone earlier who can use their slot.
spec fn Search.is_sound(self, people: [Person], board: Board) -> Bool {
  @asked.size == @asked_by.size > 0
    and board.slots.size == people.size
    and (every person in @asked { person < people.size })
    and @asked.all_distinct(person => person)
    and board.slots[@asked[0]] is none
    and (every at in 1..@asked.size {
      @asked_by[at] < at
        and board.slots[@asked[at]] is some(slot)
        and people[@asked[@asked_by[at]]].options.has(slot)
    })
}

spec fn Chain.is_sound(self, people: [Person], board: Board) -> Bool {
  @search.is_sound(people, board)
    and @search.has_depths(people)
    and @last < @search.asked.size
    and people[@search.asked[@last]].options.has(@vacancy)
    and @vacancy < board.holders.size
    and board.holders[@vacancy] is none
}

spec fn marks(was_asked: [Bool], people: [Person], asked: [Size]) -> Bool {
  was_asked.size == people.size and every person, mark in was_asked { mark == asked.has(person) }
}

// Each of these slots is held by someone who has been asked to move.
spec fn are_held(slots: [Minute], board: Board, was_asked: [Bool]) -> Bool {
  every slot in slots {
    board.holders.get(slot) is some(some(holder)) and holder < was_asked.size and was_asked[holder]
  }
}

// The pigeonhole principle: an assignment would give each of the group a slot that's now held by
// a different one of the group, but the first of them holds none.
proof fn one_slot_short(people: [Person], board: Board, group: [Size], starts: [Minute]) {
  require board.is_sound(people), group.size > 0, group.all_distinct(person => person)
  require every person in group { person < people.size }
  require board.slots[group[0]] is none
  require every person in group {
    every slot in people[person].options {
      board.holders[slot] is some(holder) and group.has(holder)
    }
  }

  claim not is_assignment(people, starts)

  if is_assignment(people, starts) {
    pigeonhole(group, person => board.holders[starts[person]] else 0, group[1..])
  }
}
