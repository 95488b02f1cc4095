// The forms and previews that open over the running order, and their keys.
import extra/term_ui as ui
import extra/tui { Run, Style }
import ./app { App }
import ./day { Day, Place }
import ./explain
import ./forms { DayForm, PersonForm }
import ./namesakes { Directory }
import ./previews { Change, Preview }
import ./times { clock }

const width: ui.Length = :fixed(72)
const label_width: ui.Length = :fixed(16)

pub fn show(edit app: App) {
  if app.preview is some(preview) { return preview_dialog(edit app, preview) }
  if app.undo_refusal is some(reason) { return undo_refusal_dialog(edit app, reason) }
  match app.form {
    none => {}
    some(:day(_)) => dialog(edit app, "Set up the day", (edit state) => {
      if edit state.form is some(:day(form)) and day_fields(edit form) { state.submit() }
    })
    some(:person(_, subject)) => dialog(
      edit app,
      if subject is :newcomer | :turned_away { "Sign up" } else { "Edit" },
      (edit state) => {
        current = state.current()
        if edit state.form is some(:person(form, _)) and person_fields(edit form, current) {
          state.submit()
        }
      },
    )
  }
}

// The frame that every dialog has: its content, what went wrong, and its keys.
fn dialog(edit app: App, title: Str, content: fn(edit App)) {
  ui.dialog(title, title, width: width, gap: 1, () => {
    content(edit app)
    if not app.problem.is_empty() { error(app.problem) }
    if app.preview is none and app.form is some(:person(_, :turned_away)) { joining_key(edit app) }
    if app.day is none {
      if ui.is_pressed(:escape, help: "quit") { ui.quit() }
    } else if ui.is_pressed(:escape, help: "back") {
      app.go_back()
    }

    ui.row(gap: 2, () => {
      if app.preview is none and app.form is not none { form_keys() }
      ui.key_help()
    })
  })
}

// An input would take a plain letter, or Ctrl-W. The form's row of keys has no room for this one.
fn joining_key(edit app: App) {
  key_hint("ctrl-t", "join the waiting list")
  if ui.is_pressed(:char('t'), mods: :ctrl) { app.start_joining() }
}

// `key_help` leaves out the keys that an input handles itself.
fn form_keys() {
  is_last_field = ui.has_focus("Free") or ui.has_focus("Blocks")
  key_hint("enter", if is_last_field { "done" } else { "next" })
  key_hint("shift-tab", "previous")
  if ui.has_focus("Backdrop") { key_hint("↑↓", "choose") }
}

fn key_hint(key: Str, action: Str) {
  ui.styled_text(
    [
      Run { text: key, style: Style { bold: true } },
      Run { text: " {action}", style: ui.theme().muted },
    ],
    wraps: false,
  )
}

fn undo_refusal_dialog(edit app: App, reason: Str) {
  dialog(edit app, "Undo", (edit _) => error(reason))
}

fn preview_dialog(edit app: App, preview: Preview) {
  (title, action) = labels(preview.change)
  dialog(edit app, title, (edit state) => {
    preview_content(state.current(), preview)
    if preview.change is :signup(_) {
      hint(
        "Someone who's flexible may be moved within their free times later. A confirmed appointment never moves."
      )

      // Neither answer is on Enter, so that nobody becomes flexible without having said so.
      if ui.is_pressed(:char('f'), help: action) { state.accept() }
      if ui.is_pressed(:char('c'), help: "book and confirm") { state.accept_and_confirm() }
    } else if ui.is_pressed(:char('y'), help: action) {
      state.accept()
    }
  })
}

// A preview's title, and the help for the key that accepts it.
table labels(change: Change) -> (Str, Str) {
  :signup(_)                          => ("Preview", "book as flexible")
  :revision(_) or :new_plan           => ("Preview", "save")
  :joining(_) or :waiting_revision(_) => ("Preview", "save")
  :confirmation(_)                    => ("Confirm", "confirm")
  :cancellation(_)                    => ("Cancel", "cancel it")
  :undo(_, _)                         => ("Undo", "save")
  :removal(_)                         => ("Take off the list", "take off")
}

fn preview_content(before: Day, preview: Preview) {
  match preview.change {
    :signup(index) | :revision(index) => {
      booking = preview.after.bookings[index]
      person_summary(preview, :booked(index), "{booking.request.name} gets {clock(booking.start)}")
      new_times(preview)
    }
    :new_plan => {
      plan_summary(before, preview.after)
      new_times(preview)
    }
    :joining(position) => {
      name = preview.changed.waiting[position].name
      outcome = "{name} joins the waiting list as number {position + 1}"
      person_summary(preview, :waiting(position), outcome)
    }
    :waiting_revision(position) => {
      name = preview.changed.waiting[position].name
      outcome = if preview.seated().is_empty() {
        "{name} is still waiting as number {position + 1}"
      } else {
        "Save {name}'s details"
      }

      person_summary(preview, preview.final_place(position), outcome)
      new_times(preview)
    }
    :confirmation(index) => {
      booking = preview.after.bookings[index]
      headline("Confirm {booking.request.name} at {clock(booking.start)}?")
      hint("The appointment will never move, even to make room for someone else.")
    }
    :cancellation(index) => {
      booking = before.bookings[index]
      headline(
        "Cancel {booking.request.name}'s {booking.status()} appointment at {clock(booking.start)}?"
      )
      if preview.seated().is_empty() {
        hint("Their note is deleted, and nobody else moves.")
      } else {
        hint("Their note is deleted.")
        new_times(preview)
      }
    }
    :undo(index, canceled) => {
      booking = preview.after.bookings[index]
      outcome = "{booking.request.name} comes back at {clock(booking.start)}, {booking.status()}"
      person_summary(preview, :booked(index), outcome)
      if booking.start != canceled.start {
        warning("That isn't the time that they had. {explain.old_time_obstacle(before, canceled)}")
      }

      new_times(preview)
    }
    :removal(position) => {
      name = before.waiting[position].name
      headline("Take {name}, number {position + 1}, off the waiting list?")
      hint("They lose their place in line.")
    }
  }
}

fn plan_summary(before: Day, after: Day) {
  slots = after.layout.slots().size.with_noun("slot", "slots")
  headline(
    "The day will have {slots} of {after.layout.slot_minutes.with_noun("minute", "minutes")}."
  )
  if explain.changes_every_note(before, after) { warning("This changes everyone's note.") }
}

// `place` is where the person ends up.
fn person_summary(preview: Preview, place: Place, outcome: Str) {
  request = preview.after.request_at(place)
  ui.column(() => {
    headline("{outcome}, with the {request.backdrop} backdrop.")
    hint("Free {times.list_periods(request.free)}")
    for line in namesakes.subject_warnings(preview, place) { warning(line) }
  })
}

// Those who are seated and those who move share one list, so the arrows scroll through them all.
fn new_times(preview: Preview) {
  after = preview.after
  directory = Directory.of(after, preview.seated().map(booking => booking.request.name))

  // Those who share a name come first, so that a warning is in view before any scrolling.
  seated = preview.seated_indexes()
    .sorted_by(index => not directory.is_shared(after.bookings[index].request.name))
  count = seated.size + preview.moves.size
  ui.column(() => {
    ui.text(new_times_title(seated.size, preview.moves.size))
    if count == 0 { return }
    ui.scroll_list("new times", count, height: :at_most(8), i => {
      if seated.get(i) is some(index) {
        seating_lines(after, directory, index)
      } else {
        move = preview.moves[i - seated.size]
        time_line("{clock(move.from)} → {clock(move.to)}", move.name)
      }
    })
  })
}

fn seating_lines(after: Day, directory: Directory, index: Size) {
  booking = after.bookings[index]
  time_line("seat at {clock(booking.start)}", booking.request.name)
  for line in namesakes.seating_warnings(after, directory, index) { warning("    {line}") }
}

fn new_times_title(seated: Size, moved: Size) -> Text {
  seating = "{seated.with_noun("person comes", "people come")} off the waiting list"
  moving = moved.with_noun("flexible person moves", "flexible people move")
  match (seated, moved) {
    (0, 0) => "Nobody has to move."
    (0, _) => "{moving}:"
    (_, 0) => "Nobody has to move. {seating}:"
    else => "{seating}, and {moving}:"
  }
}

fn time_line(time: Str, name: Str) {
  ui.styled_text(
    [Run { text: "  {time}  ", style: Style { color: :yellow } }, Run { text: name }],
    wraps: false,
  )
}

// Returns true when the form is submitted.
fn person_fields(edit form: PersonForm, current: Day) -> Bool {
  if field("Name", edit form.name, "") { ui.focus("Backdrop") }
  ui.row(() => {
    field_label("Backdrop")
    form.backdrop = backdrop_list(current, form)
  })

  is_submitted = field("Free", edit form.free, "such as 9-10:30, 2pm-4pm, or all day")

  // An input takes Enter itself, so this only sees it in the list of backdrops.
  if ui.is_pressed(:enter) { ui.focus("Free") }

  is_submitted
}

fn backdrop_list(current: Day, form: PersonForm) -> Size {
  backdrops = form.backdrops(current.layout)
  selected = form.backdrop
  ui.list("Backdrop", backdrops.size, selected, height: :fixed(min(backdrops.size, 5)), i => {
    open = explain.open_periods(current, backdrops[i])
    room = if form.withdrawn_backdrop == backdrops[i] {
      "not offered"
    } else if open.is_empty() {
      "fully booked"
    } else {
      "open {times.list_periods(open)}"
    }

    ui.label("{if i == selected { "(•)" } else { "( )" }} {backdrops[i]}, {room}")
  })
}

// Returns true when the form is submitted.
fn day_fields(edit form: DayForm) -> Bool {
  var is_submitted = false
  ui.column(() => {
    if field("Company", edit form.title, "") { ui.focus("Date and place") }
    if field("Date and place", edit form.details, "optional, for the notes") {
      ui.focus("Slot minutes")
    }

    if field("Slot minutes", edit form.slot_minutes, "such as 10") { ui.focus("Blocks") }
    is_submitted = field("Blocks", edit form.blocks, "such as 9-12 Grey, 13-16:30 White")
  })

  hint("A block is a period and its backdrop. A gap between two is a break.")
  is_submitted
}

// A labeled input, which returns true at Enter.
fn field(label: Str, edit value: Text, placeholder: Str) -> Bool {
  var is_entered = false
  ui.row(() => {
    field_label(label)
    is_entered = ui.text_input(label, edit value, placeholder: placeholder, max_rows: 3)
  })

  is_entered
}

fn field_label(label: Str) {
  style = if ui.has_focus(label) { ui.theme().focus } else { Style {} }
  ui.label(label, style: style, width: label_width)
}

fn headline(text: Str) { ui.text(text, style: Style { bold: true }) }

fn warning(text: Str) { ui.text(text, style: Style { color: :yellow }) }

fn error(text: Str) { ui.text(text, style: ui.theme().error) }

fn hint(text: Str) { ui.text(text, style: ui.theme().muted) }
