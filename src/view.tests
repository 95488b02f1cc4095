// The main screen: the running order, its keys and the notice. The dialogs are tested in screens/.
import io
import system { FakeDisk }
import ./day { Booking }
import ./desk { Desk, single_spaced }
import ./files
import ./keys { Action, clear, down, escape, first_key, join, up }
import ./printouts
import ./samples {
  all_free, ann_and_bob, ann_confirmed, cy_waiting, day_of, grey_day, here, layout_of, queue_of,
  request, three_waiting,
}
import ./times

with Fs, Disk, FileInfo, FileControl = FakeDisk.new()

test "the running order shows who is in each slot" {
  var desk = Desk.new(ann_and_bob().confirm(1))
  screen = desk.press("")
  expect screen.contains("2 of 5 slots booked, 1 confirmed")
  expect screen.contains("09:00-09:20 Grey Ann flexible 09:00-09:40")
  expect screen.contains("09:20-09:40 Grey Bob confirmed 09:20-10:00")
}

test "a name that's already booked gets a warning, and isn't turned away" {
  var desk = Desk.new(ann_and_bob())
  expect desk.press("aANN\r\r9-10\r").contains("Someone with this name already has 09:00.")
  _ = desk.press("f")
  expect desk.booked() == "Ann 09:00, Bob 09:20, ANN 09:40"
}

// Scrolls through the notice, and returns all that was shown below the running order.
fn Desk.read_notice(edit self) -> Text {
  var seen = ""
  for key in ["\t", down, down, down, down, down, down, "\t"] {
    seen.add(@press(key).cut_text("╯").1 else panic("the running order has a border"))
  }

  seen
}

test "the last of twenty people who moved can be found in the notice" {
  var desk = Desk.new(queue_of(20))
  _ = desk.press("aCy\r\r0-1\rf")
  expect desk.read_notice().contains("Alexandra-Smith-19.")
}

test "the arrows select a slot again after a long notice is replaced" {
  var desk = Desk.new(queue_of(20))
  expect desk.press("aCy\r\r0-1\rf").contains("Press Tab")
  expect desk.press("\t{down}cy").contains("Cy has 00:00, and is confirmed.")
  _ = desk.press(down)
  expect desk.app.selected == 1
}

test "a new room means a new note for everyone, and not just whoever moves" {
  var desk = Desk.new(ann_and_bob().confirm(0))
  expect desk.press("d\r{clear}Room 5\r\r{clear}9-9:20 Grey, 9:40-10 Grey\ry")
    .contains("Send new notes to everyone.")
}

type QueueSize = Int where 2 <= it <= 23

test "the notice names everyone whose note has changed" (people: QueueSize) {
  before = queue_of(people)
  var desk = Desk.new(before)
  _ = desk.press(
    each(
      "aCy\r\r0-1\rf",
      "e\r\r{clear}01-2\ry",
      "cy",
      "d\r\r\r{clear}01-24 Grey\ry",
      "d\r\r{clear}30\r\ry",
      "d\r{clear}Room 5\r\r\ry",
      "d Ltd\r\r\r\ry",
    )
  )
  notice = desk.read_notice()
  after = desk.app.current()
  expect after != before
  sent = printouts.notes(before)
  changed = printouts.notes(after).map(note => not sent.has(note))
  for i, booking in after.bookings {
    expect changed[i] == (notice.contains("everyone") or notice.contains(booking.request.name))
  }
}

test "those who are turned away can join the list, which lasts to the next run" {
  var desk = Desk.new(ann_confirmed())
  expect not desk.press("").contains("waiting")
  refusal = desk.press("aBob\r\r9-9:20\r")
  expect refusal.contains("No room for Bob.") and refusal.contains("ctrl-t join the waiting list")
  preview = desk.press(join)
  expect preview.contains("Bob joins the waiting list as number 1")
    and not preview.contains("Someone")
  expect desk.press("y").contains("Bob is waiting, as number 1.")
  expect desk.press("aCy\r\r14-15\r{join}").contains("Cy joins the waiting list as number 2")
  expect desk.press("yaDee\r\r9-10\rf").contains("Dee has 09:20")
  mistake = desk.press("aEve\r\r1-3\r{join}")
  expect mistake.contains(`"1-3" could be`) and not mistake.contains("join")
  _ = desk.press(escape)

  if each(false, true) { desk = Desk.new(files.load(".")) }
  expect desk.press("").contains("1 confirmed, 2 waiting")
  expect desk.booked() == "Ann 09:00 confirmed, Dee 09:20, Bob waiting, Cy waiting"
  expect single_spaced(io.read_text("running-order.txt"))
    .ends_with("1 Bob Grey 09:00-09:20\n2 Cy Grey 14:00-15:00")
  expect io.list_names("notes") == ["0900-ann.txt", "0920-dee.txt"]
}

test "the key to join goes by what the form says now" {
  var desk = Desk.new(ann_confirmed())
  before = copy Fs.files
  _ = desk.press("aBob\r\r9-9:20\r")
  expect desk.press("{clear}1-3{join}").contains(`"1-3" could be`) and desk.app.preview is none
  expect desk.press("{clear}13-15{join}").contains("Free 13:00-15:00")
  expect desk.press(escape).contains("Free 13-15") and Fs.files == before

  preview = desk.press("\r\r{clear}9-10{join}")  // A form reopens at its first field.
  expect preview.contains("Bob gets 09:20") and preview.contains("f book as flexible")
  _ = desk.press("yc")
  expect desk.booked() == "Ann 09:00 confirmed, Bob 09:20 confirmed"
}

test "the key to join works in every field" {
  var desk = Desk.new(ann_confirmed())
  expect desk.press("aBob\r\r9-9:20\r" + "\t".repeat(each(0..3))).contains("ctrl-t join")
  expect desk.press(join).contains("Bob joins")
}

test "someone who's booked isn't offered the list when their edit has no room" {
  var desk = Desk.new(each(ann_and_bob(), ann_and_bob().confirm(0)))
  expect not desk.press("e\r\r{clear}14-15\r{join}").contains("join")
  expect not desk.app.problem.is_empty() and desk.app.preview is none
}

test "the warning about a shared name covers booked and waiting people alike" {
  var desk = Desk.new(cy_waiting())
  (name, warning) = each(("BOB", "already has 09:20."), ("cy", "is waiting, as number 1."))
  keys = each("a{name}\r\r9-10\r", "a{name}\r\r14-15\r{join}", "e{clear}{name}\r\r\r")
  preview = desk.press(keys)
  expect preview.contains("Someone with this name {warning}") and preview.count("this name") == 1
}

test "the list shows who's waiting in order, and Esc goes back to the slots" {
  var desk = Desk.new(three_waiting())
  expect desk.press(down).contains("l list")
  lines = desk.press("l").lines()
  expect lines[3].contains("1 Dee Grey 09:40-10:00") and lines[4].contains("2 Eve Grey 09:00-09:20")
  expect lines[5].contains("3 Fay Grey 09:20-09:40")
  expect desk.press("cy{escape}").contains("3 of 3 slots booked")
    and desk.app.day == three_waiting()
  _ = desk.press(down)
  expect desk.app.selected == 2
}

test "x takes the selected person off the list after a yes, down to the last" {
  var desk = Desk.new(three_waiting())
  expect desk.press("l{down}x").contains("Take Eve, number 2, off the waiting list?")
  expect desk.press(escape).contains("2 Eve") and desk.app.day == three_waiting()

  screen = desk.press("xy")
  expect screen.contains("Took Eve off") and screen.contains("1 Dee") and screen.contains("2 Fay")
  expect desk.press("xy").contains("Took Fay off") and desk.press("xy").contains("Took Dee off")
  expect desk.press("xye").contains("Nobody is waiting") and desk.app.form is none
  expect desk.app.current().bookings == three_waiting().bookings and files.load(".") == desk.app.day
}

test "a waiting person who's edited keeps their place, or is seated if they now fit" {
  var desk = Desk.new(ann_confirmed([("Bob", "9-9:20"), ("Cy", "9-9:20"), ("Dee", "9-9:20")]))
  expect desk.press("le{clear}Rob\r\r\r").contains("Rob is still waiting as number 1")
  expect desk.press("y").contains("1 Rob Grey")

  preview = desk.press("{down}e\r\r{clear}9-10\r")
  expect preview.contains("seat at 09:20 Cy") and not preview.contains("this name")
  _ = desk.press("y")
  expect desk.booked() == "Ann 09:00 confirmed, Cy 09:20, Rob waiting, Dee waiting"
  expect desk.app.notice.ends_with("Send new notes to Cy.") and io.exists("notes/0920-cy.txt")

  expect desk.press("{up}xy").contains("1 Dee Grey")
  _ = desk.press(escape)
  signup = desk.press("aDee\r\r9-10\r")
  expect signup.contains("Dee gets 09:40") and signup.contains("Someone with this name is waiting")
}

test "a waiting person's edit may need a chain, and warns of a shared name" {
  var desk = Desk.new(cy_waiting())
  expect desk.press("le\r\r{clear}1-3\r").contains(`"1-3" could be`)
  preview = desk.press("{clear}9-9:20\t{clear}Bob\r\r\r")
  expect preview.contains("seat at 09:00 Bob") and preview.contains("Another Bob has 09:40.")
  expect preview.contains("09:00 → 09:20 Ann") and preview.contains("09:20 → 09:40 Bob")
}

// Ann waits for the second backdrop, which then goes.
fn desk_without(backdrop: Name) -> Desk {
  var desk = Desk.new(day_of(20, [("9-10", "Grey"), ("10-11", backdrop)]))
  _ = desk.press("aAnn\r{down}\r11-12\r{join}yd\r\r\r{clear}9-12 Grey\ry")
  Desk.new(files.load("."))
}

test "someone whose backdrop goes keeps waiting for it, and is seated when it returns" {
  var desk = desk_without("White")
  before = desk.app.day
  expect desk.press("l").contains("1 Ann White isn't offered 11:00-12:00")
  form = desk.press("e")
  expect form.contains("( ) Grey, open") and form.contains("(•) White, not offered")
  expect desk.press("\r\r\r").contains("Ann is still waiting as number 1, with the White backdrop.")
  expect not desk.press("y").contains("Preview") and desk.app.day == before

  _ = desk.press(escape)
  returned = each("white", "White", "WHITE")
  expect desk.press("d\r\r\r{clear}9-11 Grey, 11-12 {returned}\r").contains("seat at 11:00 Ann")
  _ = desk.press("y")
  expect desk.booked() == "Ann 11:00"
}

test "someone whose backdrop has gone can choose one of the day's own" {
  var desk = desk_without("White")
  _ = desk.press("le\r{up}\r\ry")
  expect desk.booked() == "Ann 11:00" and desk.app.current().bookings[0].request.backdrop == "Grey"
}

test "a backdrop that returns with no room yet is offered again, and only once" {
  var desk = desk_without("White")
  expect desk.press("d\r\r\r, 13-14 WHITE\ryl").contains("1 Ann White 11:00-12:00")
  form = desk.press("e")
  expect form.contains("(•) White, open 13:00-14:00") and form.count("( )") == 1
}

test "a saved backdrop with a period in its name can return for someone who's waiting" {
  var desk = desk_without("Studio 1-2")
  _ = desk.press("d\r\r\r{clear}11-12 studio 1-2\ry")
  expect desk.booked() == "Ann 11:00"
}

test "a long list scrolls, and shows long free times whole" {
  var long = ann_confirmed()
  for number in 1..=60 {
    long = long.add_waiting(request("Person {number}", "Grey", "11-12, 13-14, 15-16"))
  }

  var desk = Desk.new(long)
  first = desk.press("l")
  expect first.contains("15:00-16:00")
    and first.contains("escape back")
    and not first.contains("Person 60")
  expect desk.press(down.repeat(59)).contains("60 Person 60")
  expect desk.press("x").contains("Take Person 60")
}

test "the arrows are in the list as it opens, even from a long notice" {
  var desk = Desk.new(
    queue_of(20).add_waiting(request("Di", "Red", "9-10")).add_waiting(request("Ed", "Red", "9-10"))
  )
  _ = desk.press("aCy\r\r0-1\rf\tl{down}")
  expect desk.app.selected_waiting == 1
  _ = desk.press("\t{escape}")
  _ = desk.press(down)
  expect desk.app.selected == 1
}

test "all of the main screen's keys are listed at once" {
  Fs.denied = ["./notes"]
  var desk = Desk.new(three_waiting())
  screen = desk.press("").replace("\n", " ")  // They wrap.
  for help in ["a add", "c confirm", "l list", "w write files", "q quit"] {
    expect screen.contains(help)
  }
}

test "a cancellation seats the first person who fits, in the same preview and save" {
  files.save(here(), three_waiting())
  var desk = Desk.new(three_waiting())
  before = copy Fs.files
  preview = desk.press("{down}x")
  expect preview.contains("Cancel Bob's") and not preview.contains("nobody else moves")
  expect preview.contains("1 person comes off the waiting list, and 1 flexible person moves:")
  expect preview.contains("seat at 09:00 Eve") and preview.contains("09:00 → 09:20 Ann")
  _ = desk.press(escape)
  expect Fs.files == before and desk.app.day == three_waiting()

  _ = desk.press("xy")
  expect desk.booked() == "Ann 09:20, Cy 09:40 confirmed, Eve 09:00, Dee waiting, Fay waiting"
  expect desk.app.notice
    == "Canceled Bob's appointment. Seated Eve from the waiting list. Send new notes to Eve, Ann."
  expect io.list_names("notes") == ["0900-eve.txt", "0920-ann.txt", "0940-cy.txt"]
  expect files.load(".") == desk.app.day
}

test "a cancellation that helps nobody on the list moves nobody" {
  var desk = Desk.new(cy_waiting())
  expect desk.press("x").contains("Their note is deleted, and nobody else moves.")
  _ = desk.press("y")
  expect desk.booked() == "Bob 09:20, Cy waiting"
    and desk.app.notice == "Canceled Ann's appointment."
}

test "someone who's just been edited moves for a waiting person, unless they're confirmed" {
  before = grey_day("9-10", [("Ann", "9-9:20")], [("Bob", "9-9:20")])
  var desk = Desk.new(before)
  preview = desk.press("e\r\r{clear}9-9:40\r")
  expect preview.contains("Ann gets 09:20") and preview.contains("09:00 → 09:20 Ann")
  expect preview.contains("seat at 09:00 Bob")
  expect desk.press("y").contains("Ann has 09:20") and desk.booked() == "Ann 09:20, Bob 09:00"

  desk = Desk.new(before.confirm(0))
  expect desk.press("e\r\r{clear}9-9:40\r").contains("Nobody has to move.")
  _ = desk.press("y")
  expect desk.booked() == "Ann 09:00 confirmed, Bob waiting"
}

test "someone who moves for an edit and again for the list has one move" {
  var desk = Desk.new(grey_day("9-10", [("Ann", "9-9:20"), ("Bob", "9-10")], [("Cy", "9-9:20")]))
  preview = desk.press("e\r\r{clear}9:20-9:40\r")
  expect preview.contains("seat at 09:00 Cy") and preview.count("→") == 2
  expect preview.contains("09:00 → 09:20 Ann") and preview.contains("09:20 → 09:40 Bob")
}

test "a longer day shows those that it seats at their final times, and not as moves" {
  line: List<(Name, Str)> = [("Bob", "9-10"), ("Cy", "9:20-9:40"), ("Dee", "all day")]
  var desk = Desk.new(grey_day("9-9:20", [("Ann", "9-10")], line).confirm(0))
  preview = desk.press("d\r\r\r{clear}9-10 Grey\r")
  expect preview.contains("Nobody has to move. 2 people come off") and not preview.contains("→")
  expect preview.contains("seat at 09:40 Bob") and preview.contains("seat at 09:20 Cy")
  _ = desk.press("y")
  expect desk.booked() == "Ann 09:00 confirmed, Bob 09:40, Cy 09:20, Dee waiting"
}

test "when everyone's note changes, the notice still names who was seated and who moved" {
  var desk = Desk.new(grey_day("9-10", [("Ann", "9-9:20")], [("Bob", "9-9:10")]))
  _ = desk.press("d\r\r{clear}10\r\ry")
  expect desk.app.notice.ends_with(
    "Seated Bob from the waiting list. Send new notes to everyone, including Bob, Ann."
  )
}

test "a preview scrolls through many who are seated and many who move" {
  var before = queue_of(12).replan(ann_and_bob().heading, layout_of(60, [("0-12", "Grey")]))
  for i in 0..12 {
    before = before.add_waiting(request("Waiter {i}", "Grey", if i == 0 { "0-1" } else { "0-24" }))
  }

  var desk = Desk.new(before)
  preview = desk.press("d\r\r\r{clear}0-24 Grey\r")
  expect preview.contains("seat at 00:00 Waiter 0") and preview.contains("y save")
  expect desk.press(down.repeat(8)).contains("seat at 23:00 Waiter 11")
  expect desk.press(down.repeat(8)).contains("11:00 → 12:00 Alexandra-Smith-11")
}

test "seating someone who has since been signed up afresh comes with a warning" {
  line: List<(Name, Str)> = [("Ann", "9-9:20"), ("Bob", "9-9:20")]
  var desk = Desk.new(grey_day("9-9:40", [("Zoe", "9-10")], line).confirm(0))
  _ = desk.press("aAnn\r\r9:20-9:40\rc{up}")
  if each(true, false) {
    preview = desk.press("x")
    expect preview.contains("seat at 09:00 Ann") and preview.contains("Another Ann has 09:20.")
    _ = desk.press("y")
    expect desk.booked() == "Ann 09:20 confirmed, Ann 09:00, Bob waiting"
  } else {
    _ = desk.press("lxy{escape}")
    preview = desk.press("x")
    expect preview.contains("seat at 09:00 Bob") and not preview.contains("Another")
  }
}

test "whoever is canceled isn't a namesake, and whoever still waits is one" {
  two = grey_day("9-9:20", [("Ann", "9-10")], [("Ann", "9-10")]).confirm(0)
  var desk = Desk.new(two)
  preview = desk.press("x")
  expect preview.contains("seat at 09:00 Ann") and not preview.contains("Another")

  desk = Desk.new(two.add_waiting(request("Ann", "Grey", "9-10")))
  expect desk.press("x").contains("Another Ann is waiting, as number 1.")
}

table Spelling | typed: Name {
  ann          | "Ann"
  loud_ann     | "ANN"
  bob          | "Bob"
  cy           | "Cy"
}

// Returns a warning for each pair of a seated person and someone else with their name.
fn namesake_warnings(seated: [Booking], after: Day) -> Set<Text> {
  var warnings = Set<Text>()
  for booking in seated {
    name = booking.request.name
    for other in after.bookings {
      if other != booking and other.request.name.equals_no_case_ascii(name) {
        warnings.add("Another {name} has {times.clock(other.start)}.")
      }
    }

    for position, other in after.waiting {
      if other.name.equals_no_case_ascii(name) {
        warnings.add("Another {name} is waiting, as number {position + 1}.")
      }
    }
  }

  warnings
}

test "whatever seats people, its preview gives just their namesakes, where those end up" (
  names: [Spelling; 6],
) {
  var desk = Desk.new(
    grey_day(
      "9-10",
      [(names[0].typed, "9-9:20"), (names[1].typed, "9:20-10")],
      [
        (names[2].typed, "14-15"),
        (names[3].typed, "9-9:20"),
        (names[4].typed, "10-11"),
        (names[5].typed, "10-11"),
      ],
    )
  )
  first = desk.press(
    each("x", "e\r\r{clear}9-9:40\r", "d\r\r\r{clear}9-11 Grey\r", "le\r\r{clear}9:20-9:40\r")
  )
  preview = desk.app.preview else panic("each of those changes fits")
  expected = namesake_warnings(preview.seated(), preview.after)
  expect not preview.seated().is_empty() and first.contains("Another") == not expected.is_empty()

  var shown = Set<Text>()
  for keys in ["", down.repeat(8)] {
    for line in desk.press(keys).lines() {
      if line.cut_text("Another").1 is some(rest) { shown.add("Another{rest.cut('.').0}.") }
    }
  }

  expect shown == expected
}

test "an edit that seats someone doesn't give a namesake's old place on the list" {
  (ahead, warning) = each(
    ("Ann", "Another Ann has 09:20."),
    ("Bob", "Someone with this name is waiting, as number 1."),
  )
  behind = if ahead == "Ann" { "Bob" } else { "Ann" }
  var desk = Desk.new(grey_day("9-10", [("Ann", "9-9:20")], [(ahead, "9-9:20"), (behind, "14-15")]))
  preview = desk.press("e\r\r{clear}9-9:40\r")
  expect preview.contains(warning) and preview.count("Another") + preview.count("this name") == 1
}

test "a waiting person isn't their own namesake, even if their edit seats someone ahead of them" {
  // Only an edited day.json leaves Bob waiting for a slot that's open.
  var desk = Desk.new(grey_day("9-10", [], [("Bob", "9-10"), ("Ann", each("14-15", "9-10"))]))
  preview = desk.press("l{down}e\r\r\r")
  expect preview.contains("seat at 09:00 Bob")
  expect not preview.contains("Another") and not preview.contains("this name")
}

test "a namesake is shown without scrolling, however many are seated ahead" {
  var before = all_free(["Ann"])
  for i in 0..12 {
    before = before.add_waiting(request("Waiter {i}", "Grey", "10-24"))
  }

  var desk = Desk.new(before.add_waiting(request("Ann", "Grey", "10-24")))
  preview = desk.press("d\r\r\r{clear}9-24 Grey\r")
  expect preview.contains("Another Ann has 09:00.") and preview.contains("y save")
}

test "u takes back just the last cancellation, and only once" {
  var desk = Desk.new(all_free(["Ann", "Bob"]).confirm(1))
  note = io.read_text("notes/0920-bob.txt")
  expect not desk.press("u").contains("undo") and not desk.app.has_dialog()
  expect desk.press("xy{down}xy{down}").contains("u undo")
  expect desk.press("u").contains("Bob comes back at 09:20, confirmed, with the Grey backdrop.")

  screen = desk.press("y")
  expect screen.contains("Bob is back at 09:20, and is confirmed. Send new notes to Bob.")
  expect desk.app.selected == 1 and not screen.contains("undo")
  expect io.list_names("notes") == ["0920-bob.txt"] and io.read_text("notes/0920-bob.txt") == note
  expect desk.press("uy") == screen and desk.booked() == "Bob 09:20 confirmed"
}

test "Esc leaves a cancellation on offer, and whoever is brought back is in the next run" {
  var desk = Desk.new(all_free(["Ann"]))
  _ = desk.press("xy")
  before = copy Fs.files
  expect desk.press("u{escape}").contains("u undo") and Fs.files == before
  expect desk.press("uy").contains("09:00-09:20 Grey Ann flexible 09:00-10:00")
  expect files.load(".") == all_free(["Ann"])
}

test "a cancellation stays on offer through other changes" {
  var desk = Desk.new(all_free(["Ann", "Bob"]).confirm(0))
  _ = desk.press("{down}xyaCy\r\r9:40-10\rfd{clear}Apex\r\r\r\ryuy")
  expect desk.booked() == "Ann 09:00 confirmed, Cy 09:40, Bob 09:20"
  expect io.read_text("notes/0920-bob.txt").contains("Apex")
}

test "u does nothing in the list, and taking someone off that isn't a cancellation" {
  var desk = Desk.new(ann_confirmed([("Bob", "14-15"), ("Cy", "14-15")]))
  list = desk.press("xylxy")
  expect not list.contains("undo") and desk.press("u") == list
  _ = desk.press(escape)
  _ = desk.press("uy")
  expect desk.booked() == "Ann 09:00 confirmed, Cy waiting"
}

test "a cancellation that's given up replaces nothing, and the next run offers nothing" {
  var desk = Desk.new(all_free(["Ann", "Bob"]))
  _ = desk.press("xy{down}x{escape}")
  expect desk.press("u").contains("Ann comes back at 09:00")

  desk = Desk.new(files.load("."))
  expect not desk.press("uy").contains("undo") and desk.booked() == "Bob 09:20"
}

test "taking back a cancellation warns of a shared name" {
  var desk = Desk.new(all_free(["Ann"]))
  preview = desk.press("xyaAnn\r\r9:40-10\rfu")
  expect preview.contains("Ann comes back at 09:00")
  expect preview.contains("Someone with this name already has 09:40.")
}

test "the row of keys fits 80 columns with u in it" {
  var desk = Desk.new(three_waiting())
  expect desk.press("{down}xy").lines().last()
    == "a add e edit c confirm x cancel u undo d change the day l list q quit"
}

test "whoever has taken a canceled time moves, and is named for a new note" {
  var desk = Desk.new(ann_confirmed())
  preview = desk.press("xyaBob\r\r9-10\rfu")
  expect preview.contains("Ann comes back at 09:00") and preview.contains("09:00 → 09:20 Bob")
  expect desk.press("y").contains("Send new notes to Ann, Bob.")
  expect io.list_names("notes") == ["0900-ann.txt", "0920-bob.txt"]
}

test "a flexible person who can't have their old time is offered another, with a warning" {
  var desk = Desk.new(all_free(["Ann"]))
  preview = desk.press("xyaBob\r\r9-10\rcu")
  expect preview.contains("Ann comes back at 09:20, flexible")
  expect preview.contains("That isn't the time that they had. Bob now has 09:00, and is")
  _ = desk.press("y")
  expect desk.booked() == "Bob 09:00 confirmed, Ann 09:20" and desk.app.selected == 1
}

test "whoever a cancellation seated keeps their slot, and u can be tried again once it's free" {
  var desk = Desk.new(ann_confirmed([("Bob", "9-9:20")]))
  screen = desk.press("xy")
  before = copy Fs.files
  refusal = desk.press("u")
  expect refusal.contains("Can't bring back Ann") and refusal.contains("has nowhere else to go")
  expect desk.app.problem.contains("Bob now has 09:00")
  expect not refusal.contains("enter") and desk.press("yxq") == refusal
  expect desk.press(escape) == screen and Fs.files == before

  _ = desk.press("e\r\r{clear}9-10\ryuy")
  expect desk.booked() == "Bob 09:20, Ann 09:00 confirmed"
}

test "someone comes back to their backdrop, though it has changed case since" {
  var desk = Desk.new(each(all_free(["Ann"]), ann_confirmed()))
  preview = desk.press("xyd\r\r\r{clear}8-9 White, 9-10 GREY\ryu")
  expect preview.contains("Ann comes back at 09:00") and preview.contains("with the GREY backdrop")
  _ = desk.press("y")
  expect io.read_text("notes/0900-ann.txt").contains("Backdrop: GREY")
}

test "an undo is used up once it's saved, even if its note can't be written yet" {
  var desk = Desk.new(all_free(["Ann"]))
  Fs.denied = ["./notes"]
  screen = desk.press("xyuy")
  expect screen.contains("out of date") and not screen.contains("undo")

  Fs.denied = []
  _ = desk.press("uyw")
  expect desk.booked() == "Ann 09:00" and io.list_names("notes") == ["0900-ann.txt"]
}

// These are typed in any order, so they also land in the wrong dialog.
type Typing = Action
  where it is :early_signup | :any_signup | :white_signup | :late_edit | :later_start | :longest_day
    | :flexible | :confirmation | :cancellation | :undo | :yes | :enter | :back | :previous_row
    | :next_row | :last_row

// A preview has room for eight moves before it scrolls.
fn expect_moves_shown(before: Day, after: Day, screen: Str) {
  var moves = List<Text>()
  for i, was in before.bookings {
    start = after.bookings[i].start
    if start != was.start {
      moves.push("{times.clock(was.start)} → {times.clock(start)} {was.request.name}")
    }
  }

  expect screen.count("→") == min(moves.size, 8)
  expect moves.count(move => screen.contains(move)) == min(moves.size, 8)
}

fn Desk.press_and_check(edit self, key: Str) {
  (before, preview) = (@app.day, @app.preview)
  screen = @press(key)
  if preview is none and @app.preview is some(opened) and opened.change is not :cancellation(_) {
    expect_moves_shown(@app.current(), opened.after, screen)
  }

  if @app.day == before { return }

  shown = preview else panic("the day changed with no preview")
  if key == "c" and shown.change is :signup(index) {
    expect @app.day == shown.after.confirm(index)
  } else {
    expect key is "f" | "y" and @app.day == shown.after
  }
}

fn expect_everyone_listed(current: Day, listing: Str) {
  lines = listing.lines().filter(line => line.contains(":") and line.contains("-"))
  booked = lines.filter(line => line.contains("flexible") or line.contains("confirmed"))
  expect booked.size == current.bookings.size
  for booking in current.bookings {
    period =
      "{times.clock(booking.start)}-{times.clock(booking.start + current.layout.slot_minutes)}"
    wanted = "{period} {booking.request.backdrop} {booking.request.name} {booking.status()}"
    expect booked.count(line => line.contains(wanted)) == 1
  }
}

fn Desk.type_and_check(edit self, typed: Str) {
  var rest = typed
  while not rest.is_empty() {
    key = first_key(rest)
    @press_and_check(key)
    rest = rest[key.size..]
  }

  current = copy @app.current()
  expect files.load(".") == current and io.list_names("notes").size == current.bookings.size
  expect_everyone_listed(current, single_spaced(io.read_text("running-order.txt")))
  if not @app.has_dialog() and @app.selected_waiting is none {
    expect_everyone_listed(current, @press(""))
  }
}

test "whatever is typed, only a previewed day is kept, and the files match it" (
  script: List<Typing>,
) {
  var desk = Desk.new(ann_and_bob())
  files.save(here(), ann_and_bob())
  for action in script.first_items(25) { desk.type_and_check(action.typed) }
}

// Each of these may change the waiting list, or the room that there is for it.
type ListAction = Action
  where it is :early_joiner | :any_joiner | :cancellation | :next_cancellation | :undo | :freer_edit
    | :freer_last_in_line | :removal | :later_end | :earlier_end | :white_first

test "whatever is done, nobody waits who could be seated, and nobody loses their place" (
  script: List<ListAction>,
) {
  var desk = Desk.new(three_waiting())
  files.save(here(), three_waiting())
  for step, action in script.first_items(10) {
    var line = desk.app.current().waiting.map(person => person.name)
    if line.is_empty() and action.typed.starts_with("l") { continue }
    _ = desk.press(action.typed_at(step))
    desk.type_and_check(if desk.app.preview?.change is some(:signup(_)) { "c" } else { "y" })
    _ = desk.press(escape)

    now = desk.app.current()
    if action is :removal { _ = line.remove(0) }
    line.retain(name => now.bookings.all(booking => booking.request.name != name))
    if desk.app.notice.starts_with("P{step} is waiting") { line.push("P{step}") }
    expect now.waiting.map(person => person.name) == line
    for person in now.waiting { expect now.sign_up(person) fails day.NoRoom { .. } }
  }
}

fn expect_brought_back(before: Day, now: Day, canceled: Booking) {
  expect now.bookings.size == before.bookings.size + 1 and now.waiting == before.waiting
  for i, was in before.bookings + [canceled] {
    Booking { request, start, is_confirmed } = now.bookings[i]
    expect request.name == was.request.name and request.free == was.request.free
    expect request.backdrop.equals_no_case_ascii(was.request.backdrop)
    expect is_confirmed == was.is_confirmed and (not is_confirmed or start == was.start)
  }
}

// Each of these follows a cancellation, and may take its slot, change that or try to take it back.
type Sequel = Action
  where it is :undo | :cancellation | :next_row | :confirmation | :early_joiner | :any_joiner
    | :longer_day | :later_day | :long_slots

test "whatever is done, u brings back only the last who was canceled, once and as they were" (
  script: List<Sequel>,
) {
  first = each(all_free(["Ann"]), ann_confirmed(), three_waiting())
  files.save(here(), first)
  var desk = Desk.new(first), last: Booking? = none
  for step, sequel in [Action.cancellation] + script.first_items(8) + [Action.undo] {
    before = copy desk.app.current()
    selected = desk.app.selected_booking()
    is_refused = desk.press(sequel.typed_at(step)).contains("Can't bring back")
    desk.type_and_check(if desk.app.preview?.change is some(:signup(_)) { "f" } else { "y" })
    screen = desk.press(escape)

    now = desk.app.current()
    if sequel is :cancellation and selected is some(index) { last = before.bookings[index] }
    if sequel is :undo {
      if last is some(canceled) and not is_refused {
        expect_brought_back(before, now, canceled)
        last = none
      } else {
        expect now == before
      }
    }

    expect screen.contains("u undo") == (last is not none)
  }
}
