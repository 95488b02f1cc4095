// Gives each person a slot of their own from among their options, by chains of moves. This is
// bipartite matching by shortest augmenting paths. A slot is known by the minute that it starts at,
// and a person by their position in the list.
import ./times { Minute, minutes_per_day }

part proofs/matching

// `current` is the slot that the person would keep if nobody else needed it.
pub data Person { options: List<Minute>, current: Minute? }

// `person` is the first one for whom no chain of moves makes room.
pub data NoRoom { person: Size }

// Everyone has one of their own options, and nobody shares.
pub spec fn is_assignment(people: [Person], starts: [Minute]) -> Bool {
  starts.size == people.size
    and (every i, start in starts { people[i].options.has(start) })
    and starts.all_distinct(start => start)
}

// A person is settled if the slot that they have is still one of their options.
pub spec fn leaves_settled(people: [Person], starts: [Minute]) -> Bool {
  starts.size == people.size and every i, person in people {
    if person.current is some(slot) and person.options.has(slot) { starts[i] == slot }
  }
}

// Returns each person's slot. If only one person is without a slot, as few as possible are moved.
pub fn assign(people: [Person]) -> List<Minute> {
  claim if succeeds { is_assignment(people, result) }
  claim if fails {
    every starts: List<Minute> { not is_assignment(people, starts) }
  }

  // If all who are settled can stay where they are, they do.
  claim if succeeds {
    every starts: List<Minute> {
      if is_assignment(people, starts) and leaves_settled(people, starts) {
        leaves_settled(people, result)
      }
    }
  }

  claim terminates
  claim never panics

  // When several people need a slot, the shortest chain for one may move a settled person, though
  // the others could have shared out the vacant slots. So try that first.
  pinned = people.map(person => person.pinned())
  assign_by_chains(pinned) catch _ {
    prove every starts: List<Minute> {
      if is_assignment(people, starts) and leaves_settled(people, starts) {
        is_assignment(pinned, starts)
      }
    }

    assign_by_chains(people)
  }
}

fn Person.pinned(self) -> Person {
  if @current is some(slot) and @options.has(slot) {
    Person { options: [slot], current: slot }
  } else {
    self
  }
}

fn assign_by_chains(people: [Person]) -> List<Minute> {
  claim if succeeds { is_assignment(people, result) }
  claim if fails {
    every starts: List<Minute> { not is_assignment(people, starts) }
  }

  claim terminates
  claim never panics

  var board = Board.with_current_slots(people)
  for person in 0..people.size {
    invariant every earlier in 0..person { board.slots[earlier] is not none }

    if board.slots[person] is not none { continue }
    chain = find_chain(people, board, person) else fail NoRoom { person }
    board.shift(people, chain)
  }

  board.slots.map(slot => slot else panic("everyone has been given a slot"))
}

// Who has which slot so far, by person and by minute.
type Board { slots: List<Minute?>, holders: List<Size?> }

fn Board.with_current_slots(people: [Person]) -> Board {
  claim result.is_sound(people)

  var board = Board {
    slots: List.filled(people.size, none),
    holders: List.filled(minutes_per_day + 1, none),
  }

  for i, person in people {
    if person.current is some(slot) and person.options.has(slot) and board.holders[slot] is none {
      board.slots[i] = slot
      board.holders[slot] = i
    }
  }

  board
}

// The people who have been asked to move, in the order that they were reached. The newcomer is
// first, and `asked_by` gives the position of the one who wants each later person's slot.
type Search { asked: List<Size>, asked_by: List<Size> }

// The person at position `last` of the search can take `vacancy`, which ends the chain.
type Chain { search: Search, last: Size, vacancy: Minute }

// Searches breadth first, so the chain is a shortest one.
fn find_chain(people: [Person], board: Board, newcomer: Size) -> Chain? {
  proved require board.is_sound(people), newcomer < people.size, board.slots[newcomer] is none
  claim if result is some(chain) {
    chain.is_sound(people, board) and chain.search.asked[0] == newcomer
  }

  claim if result is none {
    every starts: List<Minute> { not is_assignment(people, starts) }
  }

  var search = Search { asked: [newcomer], asked_by: [0] }, next: Size = 0
  var was_asked = List.filled(people.size, false)
  was_asked[newcomer] = true

  while next < search.asked.size {
    invariant next <= search.asked.size and marks(was_asked, people, search.asked)

    // Everyone who's been dealt with can only use slots that are held by people in the search.
    invariant every at in 0..next { are_held(people[search.asked[at]].options, board, was_asked) }
    decreases was_asked.count(mark => not mark) + search.asked.size - next

    spec before = search.asked
    spec work = was_asked.count(mark => not mark) + search.asked.size
    options = people[search.asked[next]].options
    for tried, slot in options {
      invariant search.is_sound(people, board) and before.is_prefix_of(search.asked)
      invariant are_held(options[..tried], board, was_asked)
      invariant was_asked.count(mark => not mark) + search.asked.size == work

      holder = board.holders[slot] else return Chain { search, last: next, vacancy: slot }
      if not was_asked[holder] {
        was_asked[holder] = true
        search.asked.push(holder)
        search.asked_by.push(next)
      }
    }

    next += 1
  }

  // Those who were asked can only use each other's slots, and have one slot too few.
  prove every starts: List<Minute> { not is_assignment(people, starts) } by {
    one_slot_short(people, board, search.asked, starts)
  }

  none
}

// Makes the moves from the chain's far end, so that each one is into a vacant slot.
fn Board.shift(edit self, people: [Person], chain: Chain) {
  proved require @is_sound(people), chain.is_sound(people, self)
  claim @is_sound(people) and @slots[chain.search.asked[0]] is not none
  claim every i, slot in old @slots {
    if slot is not none { @slots[i] is not none }
  }

  asked = chain.search.asked
  var at = chain.last, vacancy = chain.vacancy
  while at > 0 {
    invariant @is_sound(people) and at < asked.size
    invariant @holders[vacancy] is none and people[asked[at]].options.has(vacancy)
    invariant every waiting in 0..=at { @slots[asked[waiting]] == (old @slots)[asked[waiting]] }

    decreases at

    left = @slots[asked[at]] else panic("only someone who has a slot is asked to move")
    @holders[left] = none
    @holders[vacancy] = asked[at]
    @slots[asked[at]] = vacancy
    (at, vacancy) = (chain.search.asked_by[at], left)
  }

  @holders[vacancy] = asked[0]
  @slots[asked[0]] = vacancy
}
