// The whole interface with no terminal, for the tests in view.tests and screens/. It keeps its day
// in the working folder.
import extra/term_ui as ui
import ./app { App }
import ./day { Day }
import ./samples { here, summary }
import ./view

pub data Desk { app: App, session: ui.Session }

pub fn Desk.new(day: Day?) -> Desk {
  Desk { app: App.new(here(), day), session: ui.Session.new((80, 24)) }
}

// Types the keys, and returns the screen with each run of spaces in a row made into one.
pub fn Desk.press(edit self, keys: Str) -> Text {
  @session.send_keys(keys)
  frame = @session.render((edit provider) => with ui.View = edit provider { view.show(edit @app) })
  single_spaced(frame.text())
}

pub fn single_spaced(text: Str) -> Text {
  text.lines().map(line => line.words().list().join(" ")).join("\n")
}

pub fn Desk.booked(self) -> Text { summary(@app.current()) }
