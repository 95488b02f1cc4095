// The forms that open over the running order, and their keys.
import extra/term_ui as ui
import extra/tui { Style }
import ./app { App }
import ./forms { DayForm }

const width: ui.Length = :fixed(72)
const label_width: ui.Length = :fixed(16)

pub fn show(edit app: App) {
  if app.form is none { return }
  ui.dialog("day", "Set up the day", width: width, gap: 1, () => {
    if edit app.form is some(:day(form)) and day_fields(edit form) { app.submit() }
    problem(app.problem)
    if ui.is_pressed(:escape, help: "quit") { ui.quit() }
    ui.key_help()
  })
}

// Returns true when the form is submitted.
fn day_fields(edit form: DayForm) -> Bool {
  var is_submitted = false
  ui.column(() => {
    if field("Company", edit form.title, "") { ui.focus("Date and place") }
    if field("Date and place", edit form.details, "optional, for the notes") {
      ui.focus("Slot minutes")
    }

    if field("Slot minutes", edit form.slot_minutes, "such as 10") { ui.focus("Blocks") }
    is_submitted = field("Blocks", edit form.blocks, "such as 9-12 Grey, 13-16:30 White")
  })

  hint("A block is a period and its backdrop. Time between blocks is a break.")

  // The inputs take Enter themselves, so this only lists it in the help.
  _ = ui.is_pressed(:enter, help: if ui.has_focus("Blocks") { "done" } else { "next" })
  is_submitted
}

// A labeled input, which returns true at Enter.
fn field(label: Str, edit value: Text, placeholder: Str) -> Bool {
  var is_entered = false
  ui.row(() => {
    field_label(label)
    is_entered = ui.text_input(label, edit value, placeholder: placeholder, max_rows: 3)
  })

  is_entered
}

fn field_label(label: Str) {
  style = if ui.has_focus(label) { ui.theme().focus } else { Style {} }
  ui.label(label, style: style, width: label_width)
}

fn hint(text: Str) { ui.text(text, style: ui.theme().muted) }

fn problem(message: Str) {
  if not message.is_empty() { ui.text(message, style: ui.theme().error) }
}
