// These tests run the real main on a simulated machine, with a terminal.
import file_details
import sim
import extra/tui
import server/scenarios {
  HostProcess, becomes_true, main_host, read_file, remove_file, run_command, start_command,
  write_file,
}
import ./day { Day }
import ./keys { clear, down, escape, interrupt, join, up }
import ./printouts
import ./samples { ann_and_bob, ann_confirmed, cy_waiting, summary, three_waiting }

fn screen(program: HostProcess) -> Text {
  var pane = tui.Pane.new(80, 24, 0)
  _ = pane.push(program.terminal_output().bytes)
  pane.frame(0).text()
}

// Types the keys, and waits for the screen to show the text.
fn press(program: HostProcess, keys: Str, expected: Str) {
  program.type_text(keys)
  expect becomes_true(5s, () => screen(program).contains(expected))
}

// Types the key, and gives the program time to act on it, whatever comes of that.
fn answer(program: HostProcess, key: Str) {
  program.type_text(key)
  scenarios.wait(1s)
}

fn start(expected: Str) -> HostProcess {
  program = start_command("acme", has_terminal: true)
  press(program, "", expected)
  program
}

// Starts a day of three slots, in which Ann has 9:00 and could have 9:20.
fn start_with_ann() -> HostProcess {
  program = start("Set up the day")
  press(program, "Acme\r\r20\r9-10 Grey\r", "0 of 3 slots booked")
  press(program, "aAnn\r\r9-9:40\rf", "Ann has 09:00")
  program
}

fn quit(program: HostProcess) {
  program.type_text("q")
  expect program.wait_for_exit(5s) == 0
}

// The terminal has left the alternate screen.
fn is_put_back(program: HostProcess) -> Bool { program.terminal_output().contains("\x1b[?1049l") }

test "the first day in README.md goes as it's shown" with scenarios {
  scenarios.run(main, autostart: false, () => {
    program = start("Set up the day")
    press(program, "Acme\r12 March\r20\r9-10 Grey\raAnn\r\r9-10\r", "Ann gets 09:00")
    press(program, "faBob\r\r9-9:20\r", "Bob gets 09:00, with the Grey backdrop.")
    expect screen(program).contains("09:00 → 09:20  Ann")
    press(program, "c", "Bob has 09:00, and is confirmed. Send new notes to Ann.")
    expect notes_on_disk() == ["0900-bob.txt", "0920-ann.txt"]
    expect bookings_after_restart(program) == "Ann 09:20, Bob 09:00 confirmed"
  })
}

test "q quits, and the terminal is put back" with scenarios {
  scenarios.run(main, autostart: false, () => {
    program = start_with_ann()
    quit(program)
    expect is_put_back(program)
  })
}

test "Ctrl-C isn't a success, and keeps only what was accepted" with scenarios {
  scenarios.run(main, autostart: false, () => {
    program = start_with_ann()
    press(program, "aBob\r\r9-9:20\r", "Preview")
    program.type_text(interrupt)
    expect program.wait_for_exit(5s) == 130
    quit(start("1 of 3 slots booked"))
  })
}

test "the terminal is put back after SIGTERM" with scenarios {
  scenarios.run(main, autostart: false, () => {
    program = start("Set up the day")
    program.signal(:term)
    expect program.wait_for_exit(10s) == 143 and is_put_back(program)
  })
}

test "it says so if there's no terminal" with scenarios {
  scenarios.run(main, autostart: false, () => {
    result = run_command("acme")
    expect result.exit_code == 1 and result.stderr.contains("can't use the terminal")
  })
}

test "a second copy can't book the same day until the first has ended" with scenarios {
  scenarios.run(main, autostart: false, () => {
    first = start_with_ann()
    second = start_command("acme", has_terminal: true)
    expect second.wait_for_exit(5s) == 1 and second.terminal_output().contains("already open")

    first.signal(:kill)
    _ = first.wait_for_exit(5s)
    quit(start("1 of 3 slots booked"))
  })
}

fn all_files() -> Map<Text, List<u8>> { main_host().edit_disk(disk => copy disk.files) }

fn rename(from: Path, to: Path) {
  main_host()
    .edit_disk(disk => with Fs = edit disk { expect Fs.rename(:path(from), :path(to)) is :done })
}

fn make_link(target: Path, at: Path) {
  main_host().edit_disk(disk => with Fs, Disk, FileInfo, FileControl = edit disk {
    file_details.make_symlink(target, at)
  })
}

// Starts another company's day, under the name that Acme's folder had.
fn start_with_zoe() -> HostProcess {
  program = start("Set up the day")
  press(program, "Zenith\r\r20\r13-14 White\raZoe\r\r13-14\rc", "Zoe has 13:00")
  program
}

fn expect_moved(program: HostProcess, keys: Str) {
  before = main_host().edit_disk(disk => disk.changes_tried)
  answer(program, keys)
  expect main_host().edit_disk(disk => disk.changes_tried) == before
  expect screen(program).contains("moved or replaced")
}

test "a day that takes the open folder's name isn't wiped, and the change waits" with scenarios {
  scenarios.run(main, autostart: false, () => {
    first = start_with_ann()
    press(first, "cy", "Ann has 09:00, and is confirmed")
    rename("acme", "renamed")
    second = start_with_zoe()
    press(first, "aBob\r\r9-10\r", "Bob gets 09:20")
    expect_moved(first, "c")
    expect screen(first).contains("Put it back, or reopen the day.")

    quit(second)
    rename("acme", "zenith")
    rename("renamed", "acme")
    press(first, "c", "Bob has 09:20, and is confirmed.")
    expect bookings_after_restart(first) == "Ann 09:00 confirmed, Bob 09:20 confirmed"
  })
}

test "a cancellation that's refused for a moved folder leaves the one before it on offer"
    with scenarios {
  scenarios.run(main, autostart: false, () => {
    write_file("acme/day.json", json.encode(ann_confirmed()))
    program = start("1 of 3 slots booked")
    press(program, "aBob\r\r9-10\rcxy", "Canceled Bob's appointment.")
    rename("acme", "renamed")
    expect_moved(program, "{up}xy")
    press(program, escape, "q quit")
    expect not screen(program).contains("day.json")

    rename("renamed", "acme")
    press(program, "uy", "Bob is back at 09:20, and is confirmed. Send new notes to Bob.")
    expect bookings_after_restart(program) == "Ann 09:00 confirmed, Bob 09:20 confirmed"
  })
}

test "a link works until it points to another day, and quitting then succeeds" with scenarios {
  scenarios.run(main, autostart: false, () => {
    quit(start_with_zoe())
    rename("acme", "zenith")
    quit(start_with_ann())
    rename("acme", "real")
    make_link("real", "acme")
    program = start("1 of 3 slots booked")
    press(program, "cy", "Ann has 09:00, and is confirmed")

    rename("acme", "old link")
    make_link("zenith", "acme")
    expect_moved(program, "aBob\r\r9-10\rc")
    press(program, escape, "Sign up")
    press(program, escape, "q quit")
    quit(program)
  })
}

test "an exact copy isn't taken for the open folder, and quitting then succeeds" with scenarios {
  scenarios.run(main, autostart: false, () => {
    program = start_with_ann()
    originals = all_files()
    rename("acme", "renamed")
    for path, contents in originals { write_file(path, contents) }

    expect_moved(program, "xy")
    press(program, escape, "q quit")
    quit(program)
  })
}

test "a first setup doesn't wipe a day that has taken its folder's place" with scenarios {
  scenarios.run(main, autostart: false, () => {
    first = start("Set up the day")
    rename("acme", "renamed")
    quit(start_with_zoe())
    expect_moved(first, "Acme\r\r20\r9-10 Grey\r")
    expect screen(first).contains("Acme") and screen(first).contains("9-10 Grey")

    rename("acme", "zenith")
    rename("renamed", "acme")
    press(first, "\r", "0 of 3 slots booked")
    quit(first)
  })
}

// What the open folder's name may come to lead to.
type Substitute = nothing | empty_folder | other_day | plain_file | link | broken_link | link_loop

fn put_in_place(substitute: Substitute) {
  write_file("zenith/day.json", json.encode(ann_and_bob()))
  match substitute {
    :nothing => {}
    :empty_folder => main_host().edit_disk(disk => disk.folders["acme"] = true)
    :other_day => rename("zenith", "acme")
    :plain_file => write_file("acme", "in the way")
    :link => make_link("zenith", "acme")
    :broken_link => make_link("nowhere", "acme")
    :link_loop => make_link("acme", "acme")
  }
}

// The key is refused while the folder is away, and works once it's back.
fn check_substitute(program: HostProcess, substitute: Substitute, key: Str) {
  rename("acme", "renamed")
  put_in_place(substitute)
  expect_moved(program, key)

  if substitute is not :nothing { rename("acme", "substitute") }
  rename("renamed", "acme")
  answer(program, key)
  expect not screen(program).contains("moved or replaced")
  quit(program)
}

test "whatever has the folder's name, no kind of change is saved until it's back" with scenarios {
  substitute = each(Substitute.all)
  (typed, key) = each(
    ("aDi\r\r9-9:20\r", "f"),
    ("aDi\r\r9-10\r", "c"),
    ("e{clear}Di\r\r\r", "y"),
    ("c", "y"),
    ("x", "y"),
    ("xyu", "y"),
    ("d Ltd\r\r\r\r", "y"),
    ("aDi\r\r14-15\r{join}", "y"),
    ("le\r\r{clear}9-10\r", "y"),
    ("lx", "y"),
  )
  scenarios.run(main, autostart: false, () => {
    write_file("acme/day.json", json.encode(cy_waiting()))
    program = start("1 waiting")
    press(program, typed, "escape back")
    before = read_file("acme/running-order.txt")
    check_substitute(program, substitute, key)
    expect read_file("acme/running-order.txt") != before
  })
}

test "whatever has the folder's name, a first setup isn't saved until it's back" with scenarios {
  substitute = each(Substitute.all)
  scenarios.run(main, autostart: false, () => {
    program = start("Set up the day")
    press(program, "Acme\r\r20\r9-10 Grey", "9-10 Grey")
    check_substitute(program, substitute, "\r")
    quit(start("0 of 3 slots booked"))
  })
}

test "whatever has the folder's name, w writes nothing until it's back" with scenarios {
  substitute = each(Substitute.all)
  (good_syncs, warning) = each((1, "day.json may have a change"), (2, "notes are out of date"))
  scenarios.run(main, autostart: false, () => {
    program = start_with_ann()
    main_host().edit_disk(disk => disk.syncs_before_failure = good_syncs)
    answer(program, "xy")
    answer(program, escape)
    expect screen(program).contains(warning)
    main_host().edit_disk(disk => disk.syncs_before_failure = none)
    check_substitute(program, substitute, "w")
  })
}

test "a file that isn't a day is left alone" with scenarios {
  scenarios.run(main, autostart: false, () => {
    write_file("acme/day.json", "shopping list")
    program = start_command("acme", has_terminal: true)
    expect program.wait_for_exit(5s) == 1
      and program.terminal_output().contains("isn't a valid day")
    expect read_file("acme/day.json") == "shopping list"
  })
}

fn expect_missing_record() {
  program = start_command("acme", has_terminal: true)
  expect program.wait_for_exit(5s) == 1
  output = program.terminal_output()
  expect output.contains("day.json is missing") and not output.contains("Set up the day")
  expect output.contains("Put day.json back, or use another folder.")
}

test "a folder that has lost its day.json is left alone until that's put back" with scenarios {
  printed: List<Text> = ["running-order.txt", "notes/0900-ann.txt", "notes/0930-bob.txt"]
  only_one = each(none, some("running-order.txt"), some("notes/0900-ann.txt"))
  scenarios.run(main, autostart: false, () => {
    program = start("Set up the day")
    press(program, "Acme\r\r30\r9-10 Grey\raAnn\r\r9-10\rfaBob\r\r9-10\rf", "Bob has 09:30")
    quit(program)
    record = read_file("acme/day.json") else panic("the day wasn't saved")
    remove_file("acme/day.json")
    for name in printed {
      if only_one is some(kept) and name != kept { remove_file("acme/{name}") }
    }

    before = all_files()
    expect_missing_record()
    expect all_files() == before

    write_file("acme/day.json", record)
    quit(start("2 of 2 slots booked"))
  })
}

// Confirms Cy at 9:20, and then puts back the record that had only Ann.
fn restore_record_without_cy() {
  program = start_with_ann()
  press(program, "cy", "Ann has 09:00, and is confirmed")
  record = read_file("acme/day.json") else panic("the day wasn't saved")
  press(program, "aCy\r\r9-10\rc", "Cy has 09:20")
  quit(program)
  write_file("acme/day.json", record)
}

const about_cy = "Cy's note for 09:20 was deleted, as the saved day has no such appointment."

test "a note that an older day.json doesn't have is named as it goes, just once" with scenarios {
  scenarios.run(main, autostart: false, () => {
    restore_record_without_cy()
    first = start("1 of 3 slots booked")
    expect screen(first).contains(about_cy) and notes_on_disk() == ["0900-ann.txt"]
    quit(first)

    second = start("1 of 3 slots booked")
    quit(second)
    expect not second.terminal_output().contains("Cy")
  })
}

test "a deleted note is named even if the run ends before its notice is drawn" with scenarios {
  typed_ahead = each(none, some("q"), some("xyq"), some(interrupt))
  scenarios.run(main, autostart: false, () => {
    restore_record_without_cy()
    if typed_ahead is some(keys) {
      program = start_command("acme", has_terminal: true)
      program.type_text(keys)
      _ = program.wait_for_exit(5s)
      expect program.terminal_output().contains(about_cy)
    } else {
      expect run_command("acme").stderr.contains(about_cy)  // It has no terminal.
    }
  })
}

test "a notice names its own stray notes, and the exit names them all in order" with scenarios {
  scenarios.run(main, autostart: false, () => {
    write_file("acme/day.json", json.encode(ann_confirmed()))
    program = start("1 of 3 slots booked")
    write_file("acme/notes/1200-dana.txt", "Portrait appointment for Dana\nTime:     12:00-12:20")
    press(program, "aBob\r\r9-10\rc", "Dana's note for 12:00")
    write_file("acme/notes/1100-ed.txt", "Portrait appointment for Ed\nTime:     11:00-11:20")
    press(program, "aCy\r\r9-10\rc", "Ed's note for 11:00")
    expect not screen(program).contains("Dana")

    quit(program)
    printed = program.terminal_output().lines().filter_map(line => line.cut_text("headshots: ").1)
    expect printed == [
      "Dana's note for 12:00 was deleted, as the saved day has no such appointment.",
      "Ed's note for 11:00 was deleted, as the saved day has no such appointment.",
    ]
  })
}

test "other files don't stand in the way of a new day" with scenarios {
  scenarios.run(main, autostart: false, () => {
    write_file("acme/invoice.txt", "Paid")
    write_file("acme/notes/2027-plans.txt", "Milk, eggs")
    program = start("Set up the day")
    press(program, "Acme\r\r30\r9-10 Grey\r", "0 of 2 slots booked")
    quit(program)
    expect read_file("acme/invoice.txt") == "Paid"
    expect read_file("acme/notes/2027-plans.txt") == "Milk, eggs"
  })
}

// What a folder with no day.json may hold. Each of these files is given the text of Ann's note.
table Leftover | path: Str                          | is_record: Bool {
  order        | "running-order.txt"                | true
  note         | "notes/0900-ann.txt"               | true
  order_copy   | "running-order (old).txt"          | false
  note_copy    | "notes/0900-ann (sent).txt"        | false
  earlier_name | "notes/0800-ann.txt"               | false
  filed_note   | "notes/0700-sent.txt/0900-ann.txt" | false
  loose_note   | "0900-ann.txt"                     | false
}

test "with no day.json, a folder is refused just if it has a record of a day, and loses nothing" (
  leftovers: List<Leftover>,
) with scenarios {
  text = printouts.notes(ann_and_bob())[0].text
  scenarios.run(main, autostart: false, () => {
    for leftover in leftovers { write_file("acme/{leftover.path}", text) }
    if leftovers.any(leftover => leftover.is_record) {
      expect_missing_record()
    } else {
      program = start("Set up the day")
      press(program, "Acme\r\r30\r9-10 Grey\r", "0 of 2 slots booked")
      quit(program)
    }

    for leftover in leftovers { expect read_file("acme/{leftover.path}") == text }
  })
}

test "with no day.json, a note that can't be read isn't taken for another file" with scenarios {
  unreadable = each("acme/notes", "acme/notes/0900-ann.txt")
  scenarios.run(main, autostart: false, () => {
    write_file("acme/notes/0900-ann.txt", printouts.notes(ann_and_bob())[0].text)
    main_host().edit_disk(disk => disk.denied = [unreadable])
    expect_missing_record()
  })
}

test "it stops if the folder or the day can't be opened" with scenarios {
  (file, message) =
    each(("acme", "can't use the folder"), ("acme/day.json/x", "can't read the day"))
  scenarios.run(main, autostart: false, () => {
    write_file(file, "in the way")
    program = start_command("acme", has_terminal: true)
    expect program.wait_for_exit(5s) == 1 and program.terminal_output().contains(message)
  })
}

test "a day that was edited to have no slots can be opened and mended" with scenarios {
  scenarios.run(main, autostart: false, () => {
    write_file(
      "acme/day.json",
      `{"heading":{"title":"Acme","details":""},"bookings":[],"layout":`
        + `{"slot_minutes":90,"blocks":[{"period":{"start":540,"end":600},"backdrop":"Grey"}]}}`,
    )
    program = start("0 of 0 slots booked")
    press(program, "d\r\r{clear}20\r\ry", "0 of 3 slots booked")
    quit(program)
  })
}

test "quitting with notes that are out of date isn't a success" with scenarios {
  scenarios.run(main, autostart: false, () => {
    write_file("acme/notes", "a file, where the folder should be")
    program = start_with_ann()
    program.type_text("q")
    expect program.wait_for_exit(5s) == 1
    expect program.terminal_output()
      .contains("headshots: the running order and notes are out of date")
  })
}

test "quitting while day.json may have a change that wasn't made isn't a success" with scenarios {
  scenarios.run(main, autostart: false, () => {
    program = start_with_ann()
    main_host().edit_disk(disk => disk.syncs_before_failure = 1)
    press(program, "xy", "Couldn't save")
    press(program, escape, "w write files")
    program.type_text("q")
    expect program.wait_for_exit(5s) == 1
    expect program.terminal_output().contains("headshots: day.json may have a change")
  })
}

fn notes_on_disk() -> List<Text> {
  paths = main_host().edit_disk(disk => disk.files.keys())
  var names = List<Text>()
  for path in paths.sorted() {
    if path.strip_prefix("acme/notes/") is some(name) and printouts.is_note_name(name) {
      names.push(name)
    }
  }

  names
}

// Kills the program and runs it again. Returns the bookings that it then has, after checking that
// the running order and the notes agree with them.
fn bookings_after_restart(program: HostProcess) -> Text {
  program.signal(:kill)
  _ = program.wait_for_exit(5s)

  // Even before the next run has tidied up, no two notes promise the same slot.
  var promised = Set<Text>()
  for name in notes_on_disk() { expect promised.add(printouts.time_in(name)) }

  quit(start("slots booked"))
  saved = json.decode_saved<Day>(read_file("acme/day.json") else panic("the day is lost"))
  notes = printouts.notes(saved)
  expect read_file("acme/running-order.txt") == printouts.running_order(saved)
  expect notes_on_disk() == notes.map(note => note.file_name).sorted()
  expect notes.all(note => read_file("acme/notes/{note.file_name}") == note.text)
  summary(saved)
}

// The coordinator was told that the change wasn't saved, with no warning that it might have been.
fn is_refused(program: HostProcess) -> Bool {
  shown = screen(program)
  shown.contains("Couldn't save") and not shown.contains("day.json may have a change")
}

// A change whose preview is open. `before` and `after` are summaries of the day.
data Pending { program: HostProcess, key: Text, notice: Text, before: Text, after: Text }

fn Pending.accept(self) { answer(@program, @key) }

// The next run has all of the change or none of it, and agrees with what the coordinator was told.
fn Pending.expect_all_or_nothing(self) {
  was_announced = @program.terminal_output().contains(@notice)
  was_refused = is_refused(@program)
  found = bookings_after_restart(@program)
  if found == @before {
    expect not was_announced
  } else {
    expect found == @after and not was_refused
  }
}

// Bob's signup moves Ann.
fn pending_chain() -> Pending {
  program = start_with_ann()
  press(program, "aBob\r\r9-9:20\r", "Preview")
  Pending {
    program,
    key: "f",
    notice: "Bob has 09:00",
    before: "Ann 09:00",
    after: "Ann 09:20, Bob 09:00",
  }
}

// Canceling Bob seats Eve and moves Ann.
fn pending_seating() -> Pending {
  write_file("acme/day.json", json.encode(three_waiting()))
  program = start("3 waiting")
  press(program, "{down}x", "seat at 09:00")
  Pending {
    program,
    key: "y",
    notice: "Seated Eve",
    before: summary(three_waiting()),
    after: "Ann 09:20, Cy 09:40 confirmed, Eve 09:00, Dee waiting, Fay waiting",
  }
}

// Taking back Ann's cancellation moves Bob.
fn pending_undo() -> Pending {
  program = start_with_ann()
  press(program, "xyaBob\r\r9-10\rfu", "Ann comes back at 09:00")
  Pending {
    program,
    key: "y",
    notice: "is back at",
    before: "Bob 09:00",
    after: "Bob 09:20, Ann 09:00",
  }
}

// A chain has more single faults than one test tries, so these two share out the kinds.
test "if the disk fails, a chain is made whole or not at all, and the notes agree" with scenarios {
  scenarios.run(main, autostart: false, () => {
    change = pending_chain()
    simulate(only: [:error], () => change.accept())
    change.expect_all_or_nothing()
  })
}

test "whatever else fails, a chain is made whole or not at all, and the notes agree"
    with scenarios {
  scenarios.run(main, autostart: false, () => {
    change = pending_chain()
    simulate(except: [:error], () => change.accept())
    change.expect_all_or_nothing()
  })
}

// This pairs a disk error with the other kinds. stet says that it misses some single faults, which
// the two tests above try.
test "under mixed faults, a chain is made whole or not at all, and the notes agree" with scenarios {
  scenarios.run(main, autostart: false, () => {
    change = pending_chain()
    simulate(() => change.accept())
    change.expect_all_or_nothing()
  })
}

// A search only samples the pairs of faults. So here the disk error is given, at each step of the
// save and a little past it, and the search finds each place to stop. The save's last step comes
// after day.json is replaced, so those runs stop while the kept day is being put back.
test "after a disk error and then a crash or a power cut, a chain is made whole or not at all"
    with scenarios {
  failing_step = each(0..8)
  scenarios.run(main, autostart: false, () => {
    change = pending_chain()
    main_host().edit_disk(disk => disk.failing_changes = [failing_step])
    sim.set_max_delay(1ms)  // The save has to reach that step while `answer` waits.
    simulate(only: [:crash, :power_loss], () => change.accept())
    has_met_error = main_host().edit_disk(disk => replace(edit disk.failing_changes, []).is_empty())
    expect has_met_error or change.program.exit_code() is not none
    change.expect_all_or_nothing()
  })
}

test "a chain that was taken back after a failed save doesn't return with a power cut"
    with scenarios {
  scenarios.run(main, autostart: false, () => {
    change = pending_chain()
    main_host().edit_disk(disk => disk.failing_changes = [files.sync_after_rename])
    change.accept()
    expect is_refused(change.program)
    main_host().power_loss()
    change.expect_all_or_nothing()
  })
}

test "if the disk fails, a cancellation and its seating are made whole or not at all"
    with scenarios {
  scenarios.run(main, autostart: false, () => {
    change = pending_seating()
    simulate(only: [:error], () => change.accept())
    change.expect_all_or_nothing()
  })
}

test "whatever else fails, a cancellation and its seating are made whole or not at all"
    with scenarios {
  scenarios.run(main, autostart: false, () => {
    change = pending_seating()
    simulate(except: [:error], () => change.accept())
    change.expect_all_or_nothing()
  })
}

test "if the disk fails, an undo and its move are made whole or not at all" with scenarios {
  scenarios.run(main, autostart: false, () => {
    change = pending_undo()
    simulate(only: [:error], () => change.accept())
    change.expect_all_or_nothing()
  })
}

test "whatever else fails, an undo and its move are made whole or not at all" with scenarios {
  scenarios.run(main, autostart: false, () => {
    change = pending_undo()
    simulate(except: [:error], () => change.accept())
    change.expect_all_or_nothing()
  })
}

test "a cancellation can't be taken back in the next run" with scenarios {
  scenarios.run(main, autostart: false, () => {
    first = start_with_ann()
    press(first, "aBob\r\r9-10\rf{up}xyu", "Ann comes back at 09:00")
    first.type_text(interrupt)
    expect first.wait_for_exit(5s) == 130

    second = start("1 of 3 slots booked")
    answer(second, "uy")
    expect not screen(second).contains("undo") and bookings_after_restart(second) == "Bob 09:20"
  })
}

test "whatever fails, a confirmation that was announced is kept" with scenarios {
  scenarios.run(main, autostart: false, () => {
    program = start_with_ann()
    press(program, "c", "Confirm Ann")
    simulate(() => answer(program, "y"))

    was_announced = program.terminal_output().contains("and is confirmed")
    bookings = bookings_after_restart(program)
    if was_announced {
      expect bookings == "Ann 09:00 confirmed"
    } else {
      expect bookings is "Ann 09:00" | "Ann 09:00 confirmed"
    }
  })
}

test "whatever fails in the first setup, the next run doesn't refuse the folder" with scenarios {
  scenarios.run(main, autostart: false, () => {
    program = start("Set up the day")
    press(program, "Acme\r\r20\r9-10 Grey", "9-10 Grey")
    simulate(() => answer(program, "\r"))

    program.signal(:kill)
    _ = program.wait_for_exit(5s)
    _ = start(
      if read_file("acme/day.json") is none { "Set up the day" } else { "0 of 3 slots booked" }
    )
  })
}
