// headshots FOLDER
//
// Signs people up for a portrait day, and keeps the day in FOLDER.
import cli
import io
import json
import screen_io { ScreenIo }
import system
import terminal
import extra/term_ui as ui
import ./app { App }
import ./files
import ./view

// A day is saved and published only through the functions whose claims say which day that may be.
claim never uses files.save except [App.save_and_show, App.restore_record]
claim never uses files.publish except [App.publish]

claim never uses files except [
  files.lock,
  files.load,
  files.has_printouts,
  files.save,
  files.publish,
]

// The interface starts from the day that the folder has.
claim before App.new(folder, saved) {
  last files.load(folder.path) returned loaded and loaded == saved
}

// A new day is never offered where it would wipe what's left of an old one.
claim before App.new(folder, saved) {
  saved is not none or last files.has_printouts(folder.path) returned false
}

// Signs people up for a portrait day, which is kept in FOLDER.
data Options { folder: cli.File }

Options is cli.Cli { folder as "FOLDER" }

// How long the program has to finish after a signal such as SIGTERM.
const time_to_stop = 5s

// Takes over the terminal, runs the view until it ends, and then puts the terminal back.
fn run_on_screen(edit app: App) -> ui.Ending {
  (ending, received) = terminal.full_screen(time_to_stop, screen => with ScreenIo = screen.io() {
    // `ui.run` would undo a change after a panic, though it may already have been saved.
    ui.run_without_undo((edit provider) => with ui.View = edit provider { view.show(edit app) })
  })

  // If a signal stopped the program, it exits by that signal once main has returned.
  if received is some(signal) { Signals.exit_with_signal(signal) }
  ending
}

fn report_missing_record(reason: Str) -> u8 {
  io.report(
    1,
    "headshots: day.json is missing, and {system.unquoted_line(reason)}. Put day.json back, or use another folder.",
  )
}

// A notice may never be drawn, if there's no terminal or the next keys were typed ahead.
fn print_stray_reports(app: App) {
  for report in app.stray_reports { io.print_error("headshots: {report}") }
}

fn main() -> u8 {
  options = cli.read<Options>("headshots") catch e { return cli.report(e) }

  // Two copies would each give away the same slot, so the folder is locked for the whole run.
  (folder, _lock) = files.lock(options.folder.path()) catch e {
    if e.reason is :busy {
      return io.report(1, "headshots: that day is already open in another window")
    }

    return io.report(1, "headshots: can't use the folder: {e}")
  }

  saved = files.load(folder.path) catch e {
    return match e {
      io.Error(reason) => io.report(1, "headshots: can't read the day: {reason}")
      json.Error(reason) => io.report(1, "headshots: day.json isn't a valid day: {reason}")
    }
  }

  if saved is none {
    has_printouts = files.has_printouts(folder.path) catch e {
      return report_missing_record("the folder can't be checked for notes: {e}")
    }

    if has_printouts {
      return report_missing_record("a new day would wipe this folder's running order or notes")
    }
  }

  var app = App.new(folder, saved)
  ending = run_on_screen(edit app) catch e {
    print_stray_reports(app)
    return io.report(1, "headshots: can't use the terminal: {e}")
  }

  print_stray_reports(app)
  if app.is_record_in_doubt {
    return io.report(
      1,
      "headshots: day.json may have a change that wasn't made, so check it next time",
    )
  }

  if app.publishing_failure is some(reason) {
    return io.report(
      1,
      "headshots: the running order and notes are out of date: {system.unquoted_line(reason)}",
    )
  }

  match ending {
    :quit => 0
    :interrupted => 130  // as a shell reports Ctrl-C
  }
}
