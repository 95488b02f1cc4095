// The counting behind the claims on the running order and on the fewest moves.
part of day

// If everyone has a row and no two rows have the same person, there's one row for each.
proof fn each_is_counted_once(rows: [Row], people: Size) {
  require every row in rows {
    if row.holder is some(index) { index < people }
  }

  require every index in 0..people {
    any row in rows { row.holder == index }
  }

  require every i, row in rows {
    every j in 0..i { row.holder is none or rows[j].holder != row.holder }
  }

  claim every index in 0..people { rows.count(row => row.holder == index) == 1 }
  claim rows.count(row => row.holder is not none) == people

  first_are_counted(rows, people)
}

spec fn is_among_first(row: Row, people: Int) -> Bool {
  row.holder is some(index) and index < people
}

proof fn first_are_counted(rows: [Row], people: Size) {
  require every index in 0..people { rows.count(row => row.holder == index) == 1 }
  claim rows.count(row => is_among_first(row, people)) == people

  if people > 0 {
    first_are_counted(rows, people - 1)
    one_more_is_counted(rows, people - 1)
  }
}

proof fn one_more_is_counted(rows: [Row], index: Size) {
  claim rows.count(row => is_among_first(row, index + 1))
    == rows.count(row => is_among_first(row, index)) + rows.count(row => row.holder == index)
}

// A newcomer has no time to be moved from, so doesn't count.
proof fn moves_agree(before: Day, entries: [Entry]) {
  require before.bookings.size <= entries.size <= before.bookings.size + 1
  require every i, entry in entries { entry.start == before.bookings.get(i)?.start }
  claim every after: Day { after.moved(entries) == after.moved_since(before) }
}
