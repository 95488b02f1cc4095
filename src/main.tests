// These tests run the real main on a simulated machine, with a terminal.
import extra/tui
import server/scenarios {
  HostProcess, becomes_true, read_file, run_command, start_command, write_file,
}

fn screen(program: HostProcess) -> Text {
  var pane = tui.Pane.new(80, 24, 0)
  _ = pane.push(program.terminal_output().bytes)
  pane.frame(0).text()
}

// Types the keys, and waits for the screen to show the text.
fn press(program: HostProcess, keys: Str, expected: Str) {
  program.type_text(keys)
  expect becomes_true(5s, () => screen(program).contains(expected))
}

fn start(expected: Str) -> HostProcess {
  program = start_command("acme", has_terminal: true)
  press(program, "", expected)
  program
}

// Starts a day of three slots, in which Ann has 9:00 and could have 9:20.
fn start_with_ann() -> HostProcess {
  program = start("Set up the day")
  press(program, "Acme\r\r20\r9-10 Grey\r", "0 of 3 slots booked")
  press(program, "aAnn\r\r9-9:40\rf", "Ann has 09:00")
  program
}

fn quit(program: HostProcess) {
  program.type_text("q")
  expect program.wait_for_exit(5s) == 0
}

// The terminal has left the alternate screen.
fn is_put_back(program: HostProcess) -> Bool { program.terminal_output().contains("\x1b[?1049l") }

test "q quits, and the terminal is put back" with scenarios {
  scenarios.run(main, autostart: false, () => {
    program = start_with_ann()
    quit(program)
    expect is_put_back(program)
  })
}

test "Ctrl-C isn't a success, and keeps only what was accepted" with scenarios {
  scenarios.run(main, autostart: false, () => {
    program = start_with_ann()
    press(program, "aBob\r\r9-9:20\r", "Preview")
    program.type_text("\x03")
    expect program.wait_for_exit(5s) == 130
    quit(start("1 of 3 slots booked"))
  })
}

test "the terminal is put back after SIGTERM" with scenarios {
  scenarios.run(main, autostart: false, () => {
    program = start("Set up the day")
    program.signal(:term)
    expect program.wait_for_exit(10s) == 143 and is_put_back(program)
  })
}

test "it says so if there's no terminal" with scenarios {
  scenarios.run(main, autostart: false, () => {
    result = run_command("acme")
    expect result.exit_code == 1 and result.stderr.contains("can't use the terminal")
  })
}

test "a second copy can't book the same day until the first has ended" with scenarios {
  scenarios.run(main, autostart: false, () => {
    first = start_with_ann()
    second = start_command("acme", has_terminal: true)
    expect second.wait_for_exit(5s) == 1 and second.terminal_output().contains("already open")

    first.signal(:kill)
    _ = first.wait_for_exit(5s)
    quit(start("1 of 3 slots booked"))
  })
}

test "a file that isn't a day is left alone" with scenarios {
  scenarios.run(main, autostart: false, () => {
    write_file("acme/day.json", "shopping list")
    program = start_command("acme", has_terminal: true)
    expect program.wait_for_exit(5s) == 1
      and program.terminal_output().contains("isn't a valid day")
    expect read_file("acme/day.json") == "shopping list"
  })
}

test "a day that was edited to have no slots can be opened and mended" with scenarios {
  scenarios.run(main, autostart: false, () => {
    write_file(
      "acme/day.json",
      `{"heading":{"title":"Acme","details":""},"bookings":[],"layout":`
        + `{"slot_minutes":90,"blocks":[{"period":{"start":540,"end":600},"backdrop":"Grey"}]}}`,
    )
    program = start("0 of 0 slots booked")
    press(program, "d\r\r\x1520\r\ry", "0 of 3 slots booked")
    quit(program)
  })
}

test "quitting with notes that are out of date isn't a success" with scenarios {
  scenarios.run(main, autostart: false, () => {
    write_file("acme/notes", "a file, where the folder should be")
    program = start_with_ann()
    program.type_text("q")
    expect program.wait_for_exit(5s) == 1
    expect program.terminal_output()
      .contains("headshots: the running order and notes are out of date")
  })
}

test "whatever fails, a chain is made whole or not at all, and the notes agree" with scenarios {
  scenarios.run(main, autostart: false, () => {
    program = start_with_ann()
    press(program, "aBob\r\r9-9:20\r", "Preview")
    simulate(() => {
      program.type_text("f")
      scenarios.wait(1s)
    })

    was_announced = program.terminal_output().contains("Bob has 09:00")
    program.signal(:kill)
    _ = program.wait_for_exit(5s)

    quit(start("slots booked"))
    order = read_file("acme/running-order.txt") else panic("there's no running order")
    notes = ["0900-ann", "0900-bob", "0920-ann"].filter(
      name => read_file("acme/notes/{name}.txt") is not none
    )
    if order.contains("Bob") {
      expect order.contains("09:20-09:40  Grey      Ann") and notes == ["0900-bob", "0920-ann"]
    } else {
      expect not was_announced
        and order.contains("09:00-09:20  Grey      Ann")
        and notes == ["0900-ann"]
    }
  })
}
