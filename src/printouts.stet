// The text of the running order, and of each person's note.
import unicode
import ./day { Booking, Day }
import ./times { clock }

// Every note begins with this, which is how an old one is told from someone else's file.
pub const note_opening = "Portrait appointment for "

// File systems limit a name to 255 bytes.
const max_name_bytes = 100

pub data Note { file_name: Text, text: Text }

fn heading(current: Day) -> Text {
  if current.heading.details.is_empty() { return current.heading.title }
  "{current.heading.title}\n{current.heading.details}"
}

// Lists every slot in order, with a line to mark each break.
pub fn running_order(current: Day) -> Text {
  var rows: List<List<Text>> = [["Time", "Backdrop", "Name", "Status"]]
  slots = current.layout.slots()
  for i, slot in slots {
    if i > 0 and slots[i - 1].period.end < slot.period.start {
      rows.push(["{clock(slots[i - 1].period.end)}-{clock(slot.period.start)}", "", "(break)"])
    }

    rows.push(match current.bookings.first_where(booking => booking.start == slot.period.start) {
      some(booking) => [slot.period.text(), slot.backdrop, booking.request.name, booking.status()]
      none => [slot.period.text(), slot.backdrop, "(open)"]
    })
  }

  "Running order for {heading(current)}\n\n{unicode.format_table(rows, [])}"
}

pub fn notes(current: Day) -> List<Note> {
  current.bookings.map(booking => Note {
    file_name: file_name(booking),
    text: note_text(current, booking),
  })
}

// The time comes first, so notes sort into the running order, and namesakes don't share a file.
fn file_name(booking: Booking) -> Text {
  words = unicode.split_where(
    unicode.lower(booking.request.name),
    char => Int(char) < 128 and char is not 'a'..='z' | '0'..='9',
  )
  name = words.filter(word => not word.is_empty()).join("-")
  "{clock(booking.start).replace(":", "")}-{name.first_bytes(max_name_bytes)}.txt"
}

pub fn is_note_name(name: Str) -> Bool {
  (time, rest) = name.cut('-')
  time.size == 4
    and time.bytes.all(byte => byte.is_digit())
    and rest is some(tail)
    and tail.ends_with(".txt")
}

fn note_text(current: Day, booking: Booking) -> Text {
  promise = if booking.is_confirmed {
    "This appointment is confirmed, and won't move."
  } else {
    free = times.list_periods(booking.request.free)
    "You said that you're flexible, so this appointment may still move.\nIt will stay within your free times: {free}."
  }

  """
    {note_opening}{booking.request.name}
    {heading(current)}

    Time:     {clock(booking.start)}-{clock(booking.start + current.layout.slot_minutes)}
    Backdrop: {booking.request.backdrop}

    {promise}

    """
}
