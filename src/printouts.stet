// The text of the running order, and of each person's note.
import unicode
import ./day { Booking, Day, Request }
import ./layout { Slot, SlotMinutes }
import ./times { Period, clock }

// `read_note` finds whose note it is, and for when, after these words.
const note_opening = "Portrait appointment for "
const time_label = "Time:     "

// File systems limit a name to 255 bytes.
const max_name_bytes = 100

pub data Note { file_name: Text, text: Text }

// A note in the folder that neither the day nor a change of this run accounts for, with the name
// and the starting time that it gives.
pub data StrayNote { file_name: Text, person: Text, time: Text }

fn heading(current: Day) -> Text {
  if current.heading.details.is_empty() { return current.heading.title }
  "{current.heading.title}\n{current.heading.details}"
}

// Lists every slot in order, with a line to mark each break, and then anyone who's waiting.
pub fn running_order(current: Day) -> Text {
  titles: List<List<Text>> = [["Time", "Backdrop", "Name", "Status"]]
  slots = unicode.format_table(titles + lines(current), [])
  "Running order for {heading(current)}\n\n{slots}{waiting_list(current.waiting)}"
}

fn waiting_list(waiting: [Request]) -> Text {
  if waiting.is_empty() { return "" }
  var cells: List<List<Text>> = [["No.", "Name", "Backdrop", "Free"]]
  for position, request in waiting {
    cells.push(["{position + 1}", request.name, request.backdrop, times.list_periods(request.free)])
  }

  "\nWaiting list\n\n{unicode.format_table(cells, [])}"
}

// Returns the cells of each line of the running order. Only a booking's line has all four.
fn lines(current: Day) -> List<List<Text>> {
  claim every booking in current.bookings {
    any line in result { is_line_for(line, booking, current.layout.slot_minutes) }
  }

  claim result.count(line => line.size == 4) == current.bookings.size

  var found = List<List<Text>>()
  rows = current.rows()
  for i, row in rows {
    invariant found.count(line => line.size == 4)
      == rows[..i].count(done => done.holder is not none)
    invariant every done in 0..i {
      if rows[done].holder is some(index) {
        any line in found {
          is_line_for(line, current.bookings[index], current.layout.slot_minutes)
        }
      }
    }

    Slot { period, backdrop } = row.slot
    if i > 0 and rows[i - 1].slot.period.end < period.start {
      found.push(["{clock(rows[i - 1].slot.period.end)}-{clock(period.start)}", "", "(break)"])
    }

    if row.holder is some(index) {
      booking = current.bookings[index]
      found.push([period.text(), backdrop, booking.request.name, booking.status()])
    } else {
      found.push([period.text(), backdrop, "(open)"])
    }
  }

  found
}

spec fn is_line_for(line: [Text], booking: Booking, slot_minutes: SlotMinutes) -> Bool {
  line.size == 4
    and booking.start + slot_minutes <= times.minutes_per_day
    and line[0] == Period { start: booking.start, end: booking.start + slot_minutes }.text()
    and line[1] == booking.request.backdrop
    and line[2] == booking.request.name
    and line[3] == if booking.is_confirmed { "confirmed" } else { "flexible" }
}

pub fn notes(current: Day) -> List<Note> {
  claim result.size == current.bookings.size

  current.bookings.map(booking => Note {
    file_name: file_name(clock(booking.start), booking.request.name),
    text: note_text(current, booking),
  })
}

// The time comes first, so notes sort into the running order, and namesakes don't share a file.
fn file_name(time: Str, person: Str) -> Text {
  words = unicode.split_where(
    unicode.lower(person),
    char => Int(char) < 128 and char is not 'a'..='z' | '0'..='9',
  )
  name = words.filter(word => not word.is_empty()).join("-")
  "{time.replace(":", "")}-{name.first_bytes(max_name_bytes)}.txt"
}

// Returns the part of a note's file name that gives its time.
pub fn time_in(name: Str) -> Str { name.cut('-').0 }

pub fn is_note_name(name: Str) -> Bool {
  (time, rest) = name.cut('-')
  time.size == 4
    and time.bytes.all(byte => byte.is_digit())
    and rest is some(tail)
    and tail.ends_with(".txt")
}

// Returns none unless the file has a note in it, and has that note's name. A copy under another
// name is someone else's file.
pub fn read_note(name: Str, contents: [u8]) -> StrayNote? {
  text = try contents.utf8()
  person = try text.cut('\n').0.strip_prefix(note_opening)
  time_line = try text.lines().last_where(line => line.starts_with(time_label))
  (time, _) = time_line.trim_prefix(time_label).cut('-')

  // Some file systems respell the accents in a name.
  if unicode.nfc(name) != unicode.nfc(file_name(time, person)) { return none }
  StrayNote { file_name: name, person: person.trim(), time }
}

fn note_text(current: Day, booking: Booking) -> Text {
  promise = if booking.is_confirmed {
    "This appointment is confirmed, and won't move."
  } else {
    free = times.list_periods(booking.request.free)
    "You said that you're flexible, so this appointment may still move.\nIt will stay within your free times: {free}."
  }

  """
    {note_opening}{booking.request.name}
    {heading(current)}

    {time_label}{clock(booking.start)}-{clock(booking.start + current.layout.slot_minutes)}
    Backdrop: {booking.request.backdrop}

    {promise}

    """
}
