// The main screen, which shows the running order, and its keys.
import extra/term_ui as ui
import extra/tui { Color, Run, Style }
import ./app { App }
import ./day { Day, Request, Row }
import ./dialogs
import ./layout { Name }
import ./times

const columns = [
  ui.TableColumn { title: "Time", width: :fixed(11) },
  ui.TableColumn { title: "Backdrop", width: :weighted(2) },
  ui.TableColumn { title: "Name", width: :weighted(4) },
  ui.TableColumn { title: "Status", width: :fixed(9) },
  ui.TableColumn { title: "Free", width: :weighted(4) },
]

const waiting_columns = [
  ui.TableColumn { title: "No.", width: :fixed(5) },
  ui.TableColumn { title: "Name", width: :weighted(3) },
  ui.TableColumn { title: "Backdrop", width: :weighted(3) },
  ui.TableColumn { title: "Free", width: :weighted(4) },
]

const notice_rows = 3

// These only tell one block from the next.
const backdrop_colors: [Color; 3] = [:cyan, :magenta, :blue]

// This runs again after every key, so it changes the state only inside a handler.
pub fn show(edit app: App) {
  // The interface can't get around App's claims by starting again with another day.
  claim never uses App.new

  // A preview is accepted only from the dialog that shows it.
  claim never uses App.keep_preview except [dialogs.preview_dialog]

  if app.day is some(day) {
    header(day)
    if app.selected_waiting is some(position) {
      app.selected_waiting = waiting_list(day, position)
    } else {
      app.selected = running_order(day, app.selected)
    }
  } else {
    ui.spacer()
  }

  if app.is_record_in_doubt {
    ui.text(
      "A save failed, and day.json may have a change that wasn't made.",
      style: ui.theme().error,
    )
  }

  if app.publishing_failure is some(reason) {
    ui.text(
      "The day is saved, but its running order and notes are out of date: {reason}",
      style: ui.theme().error,
    )
  }

  notice(app.notice)

  // While a dialog is open, these keys do nothing, and it lists its own.
  if app.has_dialog() { ui.label("") } else { main_keys(edit app) }
  dialogs.show(edit app)
}

fn main_keys(edit app: App) {
  if app.selected_waiting is some(position) {
    waiting_keys(edit app, position)
  } else {
    running_order_keys(edit app)
  }

  if app.has_files_to_write() and ui.is_pressed(:char('w'), help: "write files") {
    app.write_files()
  }

  if ui.is_pressed(:char('q'), help: "quit") { ui.quit() }
  ui.key_help()
}

fn running_order_keys(edit app: App) {
  if ui.is_pressed(:char('a'), help: "add") { app.start_signup() }
  if app.selected_booking() is some(index) {
    if ui.is_pressed(:char('e'), help: "edit") { app.start_editing(index) }
    is_flexible = not app.current().bookings[index].is_confirmed
    if is_flexible and ui.is_pressed(:char('c'), help: "confirm") { app.start_confirming(index) }
    if ui.is_pressed(:char('x'), help: "cancel") { app.start_canceling(index) }
  }

  if app.canceled is not none and ui.is_pressed(:char('u'), help: "undo") { app.start_undoing() }
  if ui.is_pressed(:char('d'), help: "change the day") { app.start_replanning() }
  if ui.is_pressed(:char('l'), help: if app.current().waiting.is_empty() { "" } else { "list" }) {
    app.selected_waiting = 0
    ui.focus("waiting")
  }
}

fn waiting_keys(edit app: App, position: Size) {
  if not app.current().waiting.is_empty() {
    if ui.is_pressed(:char('e'), help: "edit") { app.start_editing_waiting(position) }
    if ui.is_pressed(:char('x'), help: "take off") { app.start_removing(position) }
  }

  if ui.is_pressed(:escape, help: "back") {
    app.selected_waiting = none
    ui.focus("slots")
  }
}

fn header(day: Day) {
  ui.styled_text(
    [
      Run { text: day.heading.title, style: Style { bold: true } },
      Run { text: "  {day.heading.details}" },
    ],
    wraps: false,
  )
}

// A long notice scrolls. That's named by its text, so the next one starts at its top.
fn notice(text: Str) {
  ui.with_size(height: :fit, (width, _) => {
    if tui.wrap([Run { text }], width).size <= notice_rows { return ui.text(text) }
    ui.scroll(text, height: :fixed(notice_rows), () => ui.text(text))
    hint = if ui.has_focus(text) {
      "↑↓ scroll, and Tab goes back."
    } else {
      "Press Tab to read on."
    }

    ui.label(hint, style: ui.theme().muted)
  })
}

fn running_order(day: Day, selected: Size) -> Size {
  rows = day.rows()
  backdrops = day.layout.backdrops()
  confirmed = day.bookings.count(booking => booking.is_confirmed)
  var title =
    "{day.bookings.size} of {rows.size.with_noun("slot", "slots")} booked, {confirmed} confirmed"
  if not day.waiting.is_empty() { title.add(", {day.waiting.size} waiting") }

  var now_selected = selected
  ui.panel(title, height: :fill, () => {
    now_selected = ui.table_list("slots", columns, rows.size, selected, (row, column) => {
      slot_cell(day, backdrops, rows[row], column)
    })
  })

  now_selected
}

fn slot_cell(day: Day, backdrops: [Name], row: Row, column: Size) {
  slot = row.slot
  match (column, row.holder.map(index => day.bookings[index])) {
    (0, _) => ui.label(slot.period.text())
    (1, _) => {
      position = backdrops.find(slot.backdrop) else panic("a slot's backdrop is in its layout")
      ui.label(slot.backdrop, style: Style {
        color: backdrop_colors[position % backdrop_colors.size],
      })
    }
    (2, none) => ui.label("open", style: Style { dim: true })
    (_, none) => {}
    (2, some(held)) => ui.label(held.request.name)
    (3, some(held)) => ui.label(held.status(), style: Style {
      color: if held.is_confirmed { :green } else { :yellow },
    })
    (_, some(held)) => ui.label(times.list_periods(held.request.free))
  }
}

fn waiting_list(day: Day, selected: Size) -> Size {
  backdrops = day.layout.backdrops()
  title = if day.waiting.is_empty() { "Nobody is waiting" } else { "{day.waiting.size} waiting" }

  var now_selected = selected
  ui.panel(title, height: :fill, () => {
    now_selected = ui.table_list(
      "waiting",
      waiting_columns,
      day.waiting.size,
      selected,
      (row, column) => { waiting_cell(backdrops, day.waiting[row], row, column) },
    )
  })

  now_selected
}

fn waiting_cell(backdrops: [Name], request: Request, position: Size, column: Size) {
  match column {
    0 => ui.label("{position + 1}")
    1 => ui.text(request.name)
    2 if backdrops.has(request.backdrop) => ui.text(request.backdrop)
    2 => ui.text("{request.backdrop} isn't offered", style: Style { color: :yellow })
    else => ui.text(times.list_periods(request.free))
  }
}
