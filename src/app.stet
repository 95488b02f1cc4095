// The state of the interface, and what the coordinator can do to it.
import unicode
import ./day { Day }
import ./explain { Move }
import ./files
import ./forms { DayForm, PersonForm, Problem }
import ./times { Minute }

pub type Form = day(DayForm) | person(PersonForm)

// A change that waits for the coordinator's answer. `after` is the very day that accepting it
// keeps, and `index` is the booking that it's about.
pub data Preview { after: Day, index: Size, moves: List<Move> }

pub data App {
  folder: Path,
  day: Day?,
  // A row of the running order, which has one for each slot.
  selected: Size = 0,
  // A form stays here during its preview, so that going back finds it as it was typed.
  form: Form? = none,
  preview: Preview? = none,
  // Why the last thing that was tried in the open dialog didn't work.
  problem: Text = "",
  // What the last change did.
  notice: Text = "",
  // Why the running order and the notes are behind the saved day, if they are.
  publishing_failure: Text? = none,
}

pub fn App.new(folder: Path, saved: Day?) -> App {
  var app = App { folder, day: saved }

  // The last run may have stopped between saving the day and writing its notes.
  if saved is none { app.form = :day(DayForm {}) } else { app.publish() }
  app
}

pub fn App.current(self) -> read Day {
  @day else panic("only the form that sets up the day is offered until there is one")
}

pub fn App.start_signup(edit self) { @form = :person(PersonForm {}) }

// Closes the preview if there is one, and otherwise the form.
pub fn App.go_back(edit self) {
  @problem.clear()
  if @preview is none { @form = none } else { @preview = none }
}

pub fn App.submit(edit self) {
  @problem.clear()
  {
    match @form else panic("only an open form is submitted") {
      :day(form) => @keep(Day.new(form.heading(), form.layout()), "The day is set up.")
      :person(form) => @preview = preview_signup(@current(), form)
    }
  } catch problem {
    @problem = problem.message
  }
}

fn preview_signup(before: Day, form: PersonForm) -> Preview {
  request = form.request(before.layout)
  after = before.sign_up(request) catch _ {
    fail Problem { message: explain.refusal(before, request) }
  }

  index = before.bookings.size
  Preview { after, index, moves: explain.moves(before, after, after.bookings[index].start) }
}

// Returns the time of another booking under the same name, which may be the same person's.
pub fn Preview.namesake(self) -> Minute? {
  key = unicode.name_key(@after.bookings[@index].request.name)
  for index, other in @after.bookings {
    if index != @index and unicode.name_key(other.request.name) == key { return other.start }
  }

  none
}

pub fn App.accept(edit self, confirms: Bool) {
  preview = @preview else panic("only an open preview is accepted")
  after = if confirms { preview.after.confirm(preview.index) } else { preview.after }
  booking = after.bookings[preview.index]
  moved = if preview.moves.is_empty() {
    ""
  } else {
    " Tell {preview.moves.map(move => move.name).join(", ")} of the move."
  }

  @keep(after, "{booking.request.name} has {times.clock(booking.start)}.{moved}")
  if @preview is none { @select(booking.start) }
}

// Every change to the day goes through here. One that can't be saved isn't made, and its dialog
// stays open for another try.
fn App.keep(edit self, after: Day, notice: Str) {
  files.save(@folder, after) catch e {
    @problem = "Couldn't save, so try again before you tell anyone: {e}"
    return
  }

  @day = after
  (@form, @preview, @problem, @notice) = (none, none, "", notice)
  @publish()
}

pub fn App.publish(edit self) {
  @publishing_failure = none
  files.publish(@folder, @current()) catch e { @publishing_failure = "{e}" }
}

fn App.select(edit self, start: Minute) {
  row = @current().layout.slots().find_where(slot => slot.period.start == start)
  @selected = row else panic("each booking is in a slot")
}
