// A Session runs the view with no terminal.
import ./samples { ann_and_bob }

const escape = "\x1b"

type Desk { app: App, session: ui.Session }

fn Desk.new(day: Day?) -> Desk {
  Desk { app: if day is none { App.new() } else { App { day } }, session: ui.Session.new((80, 24)) }
}

// Types the keys, and returns the screen with each run of spaces in a row made into one.
fn Desk.press(edit self, keys: Str) -> Text {
  @session.send_keys(keys)
  frame = @session.render((edit provider) => with ui.View = edit provider { show(edit @app) })
  frame.text().lines().map(line => line.words().list().join(" ")).join("\n")
}

test "a new day is set up, and then its slots are listed" {
  var desk = Desk.new(none)
  expect desk.press("").contains("Set up the day")
  screen = desk.press("Acme\r12 March\r20\r9-10 Grey, 11-11:40 White\r")
  expect screen.contains("Acme 12 March") and screen.contains("0 of 5 slots booked")
  expect screen.contains("09:40-10:00 Grey open") and screen.contains("11:00-11:20 White open")
}

test "a form that's refused says why, and keeps what was typed" {
  var desk = Desk.new(none)
  expect desk.press("Acme\r\r20\r9-10\r").contains("Enter a backdrop for 09:00-10:00.")
  expect desk.press(" Grey\r").contains("0 of 3 slots booked")
}

test "Esc quits if there's no day yet, and q is just a letter in a form" {
  var desk = Desk.new(none)
  expect desk.press("q").contains("Company q") and not desk.session.has_quit()
  _ = desk.press(escape)
  expect desk.session.has_quit()
}

test "the running order shows who is in each slot" {
  var desk = Desk.new(ann_and_bob().confirm(1))
  screen = desk.press("")
  expect screen.contains("2 of 5 slots booked, 1 confirmed")
  expect screen.contains("09:00-09:20 Grey Ann flexible 09:00-09:40")
  expect screen.contains("09:20-09:40 Grey Bob confirmed 09:20-10:00")
}
