// Days for tests to start from, and a folder to keep them in.
import io
import ./day { Day, Heading, Request }
import ./files { Folder }
import ./layout { Block, Layout, Name, SlotMinutes }
import ./times

pub fn here() -> Folder {
  found = io.stat(".") else panic("the working folder is there")
  Folder { path: ".", device: found.device, inode: found.inode }
}

pub fn layout_of(slot_minutes: SlotMinutes, blocks: [(Str, Name)]) -> Layout {
  Layout.new(slot_minutes, blocks.map(((period, backdrop)) => Block {
    period: times.parse_period(period),
    backdrop,
  }))
}

pub fn request(name: Name, backdrop: Name, free: Str) -> Request {
  Request { name, backdrop, free: times.parse_periods(free) }
}

pub fn day_of(slot_minutes: SlotMinutes, blocks: [(Str, Name)]) -> Day {
  Day.new(Heading { title: "Acme", details: "12 March, Room 4" }, layout_of(slot_minutes, blocks))
}

// Grey at 9:00, 9:20 and 9:40, and after a break, White at 11:00 and 11:20.
pub fn empty_day() -> Day { day_of(20, [("9-10", "Grey"), ("11-11:40", "White")]) }

// Ann has 9:00 and Bob has 9:20, and each could come one slot later.
pub fn ann_and_bob() -> Day {
  empty_day().sign_up(request("Ann", "Grey", "9-9:40")).sign_up(request("Bob", "Grey", "9:20-10"))
}

// Ann and Bob's day, with Cy waiting for a time at which there's no slot.
pub fn cy_waiting() -> Day { ann_and_bob().add_waiting(request("Cy", "Grey", "14-15")) }

// A day of 20-minute Grey slots. Each person has a name and free times, and is flexible if booked.
pub fn grey_day(block: Str, booked: [(Name, Str)], waiting: [(Name, Str)]) -> Day {
  var day = day_of(20, [(block, "Grey")])
  for (name, free) in booked { day = day.sign_up(request(name, "Grey", free)) }
  for (name, free) in waiting { day = day.add_waiting(request(name, "Grey", free)) }
  day
}

// Everyone is flexible and free 9-10, so they have 9:00, 9:20 and so on.
pub fn all_free(names: [Name]) -> Day {
  var day = grey_day("9-10", [], [])
  for name in names { day = day.sign_up(request(name, "Grey", "9-10")) }
  day
}

// Ann is confirmed at 9:00, and 9:20 and 9:40 are open.
pub fn ann_confirmed(waiting: [(Name, Str)] = []) -> Day {
  grey_day("9-10", [("Ann", "9-10")], waiting).confirm(0)
}

// If Bob cancels, Fay could have his 9:20, but Eve is ahead of her and needs Ann to move there.
pub fn three_waiting() -> Day {
  grey_day("9-10", booked: [("Ann", "9-9:40"), ("Bob", "9-10"), ("Cy", "9-10")], waiting: [
    ("Dee", "9:40-10"),
    ("Eve", "9-9:20"),
    ("Fay", "9:20-9:40"),
  ])
    .confirm(1)
    .confirm(2)
}

// Ann was confirmed at 9:40 before ann was at 9:00, and two more are waiting behind Bob.
pub fn many_anns() -> Day {
  waiting: List<(Name, Str)> = [("Bob", "14-15"), ("Ann", "14-15"), ("Ann", "14-15")]
  grey_day("9-10", [("Ann", "9:40-10"), ("ann", "9-9:20")], waiting).confirm(0).confirm(1)
}

// Each person can come an hour later, so a newcomer at midnight moves them all. Their names end in
// their hour, and by default are long enough to fill the notice.
pub fn queue_of(people: Int, prefix: Str = "Alexandra-Smith-") -> Day {
  var queue = day_of(60, [("0-24", "Grey")])
  for hour in 0..people {
    digits = hour.zero_pad(2)
    queue = queue.sign_up(request("{prefix}{digits}", "Grey", "{digits}-{hour + 2}"))
  }

  queue
}

// Such as "Ann 09:00, Bob 09:20 confirmed, Cy waiting".
pub fn summary(day: Day) -> Text {
  booked = day.bookings.map(booking => {
    status = if booking.is_confirmed { " confirmed" } else { "" }
    "{booking.request.name} {times.clock(booking.start)}{status}"
  })

  (booked + day.waiting.map(person => "{person.name} waiting")).join(", ")
}
