// Gives each person a slot of their own from among their options, by chains of moves. This is
// bipartite matching by shortest augmenting paths. A slot is known by the minute that it starts at,
// and a person by their position in the list.
import ./times { Minute, minutes_per_day }

part proofs/matching, proofs/fewest

// `current` is the slot that the person would keep if nobody else needed it.
pub data Person { options: List<Minute>, current: Minute? }

// `person` is the first one for whom no chain of moves makes room.
pub data NoRoom { person: Size }

// Everyone has one of their own options, and nobody shares.
pub spec fn is_assignment(people: [Person], starts: [Minute]) -> Bool {
  starts.size == people.size
    and (every i, start in starts { people[i].options.has(start) })
    and starts.all_distinct(start => start)
}

// A person is settled if the slot that they have is still one of their options.
pub spec fn Person.is_settled(self) -> Bool { @current is some(slot) and @options.has(slot) }

pub spec fn leaves_settled(people: [Person], starts: [Minute]) -> Bool {
  starts.size == people.size and every i, person in people {
    if person.is_settled() { person.current == starts[i] }
  }
}

// Nobody shares a slot now, and all but at most one are settled.
pub spec fn has_one_to_place(people: [Person]) -> Bool {
  every i, person in people {
    every j in 0..i {
      people[j].current != person.current and (people[j].is_settled() or person.is_settled())
    }
  }
}

// How many people have a slot now, and are given another.
pub spec fn moved(people: [Person], starts: [Minute]) -> Int {
  range_list(0, people.size).count(i => is_moved(people.get(i)?.current, starts.get(i)))
}

pub spec fn is_moved(from: Minute?, to: Minute?) -> Bool { from is not none and to != from }

spec fn moves_fewest(people: [Person], starts: [Minute]) -> Bool {
  every other: List<Minute> {
    if is_assignment(people, other) { moved(people, starts) <= moved(people, other) }
  }
}

// Returns each person's slot.
pub fn assign(people: [Person]) -> List<Minute> {
  claim if succeeds { is_assignment(people, result) }
  claim if fails {
    every starts: List<Minute> { not is_assignment(people, starts) }
  }

  // If all who are settled can stay where they are, they do.
  claim if succeeds {
    every starts: List<Minute> {
      if is_assignment(people, starts) and leaves_settled(people, starts) {
        leaves_settled(people, result)
      }
    }
  }

  claim if succeeds and has_one_to_place(people) { moves_fewest(people, result) }
  claim terminates
  claim never panics

  // When several people need a slot, the shortest chain for one may move a settled person, though
  // the others could have shared out the vacant slots. So try that first.
  pinned = people.map(person => person.pinned())
  undisturbed = assign_by_chains(pinned) catch _ { return assign_by_chains(people) }

  proof leaving_settled_is_fewest(people, undisturbed)
  undisturbed
}

fn Person.pinned(self) -> Person {
  if @current is some(slot) and @options.has(slot) {
    Person { options: [slot], current: slot }
  } else {
    self
  }
}

fn assign_by_chains(people: [Person]) -> List<Minute> {
  claim if succeeds { is_assignment(people, result) }
  claim if fails {
    every starts: List<Minute> { not is_assignment(people, starts) }
  }

  claim if succeeds and has_one_to_place(people) { moves_fewest(people, result) }
  claim terminates
  claim never panics

  var board = Board.with_current_slots(people)
  spec first = board.slots
  for person in 0..people.size {
    invariant every earlier in 0..person { board.slots[earlier] is not none }
    invariant every i, slot in first {
      if slot is not none { board.slots[i] is not none }
    }

    invariant board.slots == first or any earlier in 0..person { first[earlier] is none }
    invariant if has_one_to_place(people) {
      must_unseat(people, first, unseated(first, board.slots))
    }

    if board.slots[person] is not none { continue }
    prove if has_one_to_place(people) { board.slots == first }
    chain = find_chain(people, board, person) else fail NoRoom { person }
    board.shift(people, chain)
  }

  starts = board.slots.map(slot => slot else panic("everyone has been given a slot"))
  prove if has_one_to_place(people) { moves_fewest(people, starts) } by {
    unseating_fewest_is_fewest(people, first, starts)
  }

  starts
}

// Who has which slot so far, by person and by minute.
type Board { slots: List<Minute?>, holders: List<Size?> }

fn Board.with_current_slots(people: [Person]) -> Board {
  claim result.is_sound(people)
  claim if has_one_to_place(people) { are_settled_slots(people, result.slots) }

  var board = Board {
    slots: List.filled(people.size, none),
    holders: List.filled(minutes_per_day + 1, none),
  }

  for i, person in people {
    if person.current is some(slot) and person.options.has(slot) and board.holders[slot] is none {
      board.slots[i] = slot
      board.holders[slot] = i
    }
  }

  board
}

// The people who have been asked to move, in the order that they were reached. The newcomer is
// first, and `asked_by` gives the position of the one who wants each later person's slot.
// `depths` has, for each person, how many move in a chain that ends with them. For someone who
// hasn't been asked, it has the number of people, which is more than any chain moves.
type Search { asked: List<Size>, asked_by: List<Size>, depths: ProofOnly<List<Size>> }

// The person at position `last` of the search can take `vacancy`, which ends the chain.
type Chain { search: Search, last: Size, vacancy: Minute }

// Searches breadth first, so the chain is a shortest one.
fn find_chain(people: [Person], board: Board, newcomer: Size) -> Chain? {
  proved require board.is_sound(people), newcomer < people.size, board.slots[newcomer] is none
  claim if result is some(chain) {
    chain.is_sound(people, board) and chain.search.asked[0] == newcomer
  }

  claim if result is some(chain) { must_unseat(people, board.slots, chain.length()) }

  claim if result is none {
    every starts: List<Minute> { not is_assignment(people, starts) }
  }

  var search = Search {
    asked: [newcomer],
    asked_by: [0],
    depths: proof_only(people.map(_ => people.size).with_item_at(newcomer, 0)),
  }

  var next: Size = 0
  var was_asked = List.filled(people.size, false)
  was_asked[newcomer] = true

  while next < search.asked.size {
    invariant next <= search.asked.size and marks(was_asked, people, search.asked)

    // Everyone who's been dealt with can only use slots that are held by people in the search.
    invariant every at in 0..next { are_held(people[search.asked[at]].options, board, was_asked) }
    invariant search.is_sound(people, board) and search.has_depths(people)

    // This is why the first chain that's found is a shortest one.
    invariant search.is_breadth_first(next)

    decreases was_asked.count(mark => not mark) + search.asked.size - next

    spec before = search.asked
    spec work = was_asked.count(mark => not mark) + search.asked.size
    options = people[search.asked[next]].options
    for tried, slot in options {
      invariant search.is_sound(people, board) and before.is_prefix_of(search.asked)
      invariant are_held(options[..tried], board, was_asked)
      invariant was_asked.count(mark => not mark) + search.asked.size == work
      invariant marks(was_asked, people, search.asked)

      // The depths show that no chain is shorter (proofs/fewest.stet).
      invariant search.has_depths(people)
      invariant search.is_breadth_first(next)
      invariant every person, mark in was_asked { mark or search.depths[person] == people.size }
      invariant every at in 0..next {
        are_held_within(
          people[search.asked[at]].options,
          board,
          search.depths,
          search.depth(at) + 1,
        )
      }

      invariant are_held_within(options[..tried], board, search.depths, search.depth(next) + 1)

      proof pigeonhole_in_range(search.asked, person => person, 0, people.size)
      holder = board.holders[slot] else {
        proof no_shorter_chain(people, board, search.depths, newcomer, search.depth(next))
        return Chain { search, last: next, vacancy: slot }
      }

      if not was_asked[holder] {
        search.depths = proof_only(search.depths.with_item_at(holder, search.depth(next) + 1))
        was_asked[holder] = true
        search.asked.push(holder)
        search.asked_by.push(next)
      }
    }

    next += 1
  }

  // Those who were asked can only use each other's slots, and have one slot too few.
  prove every starts: List<Minute> { not is_assignment(people, starts) } by {
    one_slot_short(people, board, search.asked, starts)
  }

  none
}

// Makes the moves from the chain's far end, so that each one is into a vacant slot.
fn Board.shift(edit self, people: [Person], chain: Chain) {
  proved require @is_sound(people), chain.is_sound(people, self)
  claim @is_sound(people) and @slots[chain.search.asked[0]] is not none
  claim every i, slot in old @slots {
    if slot is not none { @slots[i] is not none }
  }

  claim unseated(old @slots, @slots) <= chain.length()

  asked = chain.search.asked
  var at = chain.last, vacancy = chain.vacancy
  while at > 0 {
    invariant @is_sound(people) and at < asked.size
    invariant @holders[vacancy] is none and people[asked[at]].options.has(vacancy)
    invariant every waiting in 0..=at { @slots[asked[waiting]] == (old @slots)[asked[waiting]] }
    invariant unseated(old @slots, @slots) + chain.search.depth(at) <= chain.length()
    decreases at

    left = @slots[asked[at]] else panic("only someone who has a slot is asked to move")
    @holders[left] = none
    @holders[vacancy] = asked[at]
    proof one_move_unseats_one(old @slots, @slots, asked[at], vacancy)
    @slots[asked[at]] = vacancy
    (at, vacancy) = (chain.search.asked_by[at], left)
  }

  @holders[vacancy] = asked[0]
  @slots[asked[0]] = vacancy
}
