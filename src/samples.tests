// Days for tests to start from.
import ./day { Day, Heading, Request }
import ./layout { Block, Layout, Name, SlotMinutes }
import ./times

pub fn layout_of(slot_minutes: SlotMinutes, blocks: [(Str, Name)]) -> Layout {
  Layout.new(slot_minutes, blocks.map(((period, backdrop)) => Block {
    period: times.parse_period(period),
    backdrop,
  }))
}

pub fn request(name: Name, backdrop: Name, free: Str) -> Request {
  Request { name, backdrop, free: times.parse_periods(free) }
}

// Grey at 9:00, 9:20 and 9:40, and after a break, White at 11:00 and 11:20.
pub fn empty_day() -> Day {
  Day.new(Heading { title: "Acme", details: "12 March, Room 4" }, layout_of(20, [
    ("9-10", "Grey"),
    ("11-11:40", "White"),
  ]))
}

// Ann has 9:00 and Bob has 9:20, and each could come one slot later.
pub fn ann_and_bob() -> Day {
  empty_day().sign_up(request("Ann", "Grey", "9-9:40")).sign_up(request("Bob", "Grey", "9:20-10"))
}

// Such as "Ann 09:00, Bob 09:20 confirmed".
pub fn summary(day: Day) -> Text {
  day.bookings
    .map(booking => {
      status = if booking.is_confirmed { " confirmed" } else { "" }
      "{booking.request.name} {times.clock(booking.start)}{status}"
    })
    .join(", ")
}
