fn person(options: [Minute], current: Minute? = none) -> Person {
  Person { options: copy options, current }
}

test "a vacant slot is used before anyone is moved" {
  expect assign([person([0, 1, 2], 0), person([0, 2])]) == [0, 2]
}

test "a chain of moves frees a slot" {
  expect assign([person([0, 1], 0), person([1, 2], 1), person([0])]) == [1, 2, 0]
}

test "a person is refused when a group has too few slots between them" {
  crowded = [person([0, 1], 0), person([0, 1], 1), person([2, 3], 2), person([1])]
  expect assign(crowded) fails NoRoom { person: 3 }
  expect assign([person([])]) fails NoRoom { person: 0 }
}

test "a chain can run through every minute of the day" {
  people = List.filled_by(1439, i => person([i, i + 1], i)) + [person([0])]
  expect assign(people) == List.filled_by<Minute>(1440, i => (i + 1) % 1440)
}

// Tries every assignment, and returns the fewest people that any of them moves.
fn fewest_moves(people: [Person], taken: [Minute]) -> Int? {
  first = people.first() else return 0
  first.options
    .filter_map(slot => {
      if taken.has(slot) { return none }
      rest = try fewest_moves(people[1..], taken + [slot])
      if first.current is some(current) and current != slot { rest + 1 } else { rest }
    })
    .min()
}

type FewSlots = Int where 0 <= it < 6

test "each newcomer moves as few people as a full search would" (
  arrivals: List<(FewSlots, FewSlots, FewSlots?)>,
) {
  var people = List<Person>()
  for (first, second, third) in arrivals {
    wanted = people + [person([first, second, third else first])]
    best = fewest_moves(wanted, [])
    starts = assign(wanted) catch _ {
      expect best is none
      continue
    }

    var moved = 0
    for i, seated in people {
      if seated.current != starts[i] { moved += 1 }
    }

    expect best == moved
    people = List.filled_by(wanted.size, i => person(wanted[i].options, starts[i]))
  }
}
