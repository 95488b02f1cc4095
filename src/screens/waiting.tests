// Joining the waiting list, and looking after those who are on it.
import io
import system { FakeDisk }
import ../desk { Desk, single_spaced }
import ../files
import ../keys { clear, down, escape, join, up }
import ../layout { Name }
import ../samples {
  ann_and_bob, ann_confirmed, cy_waiting, day_of, queue_of, request, three_waiting,
}

with Fs, Disk, FileInfo, FileControl = FakeDisk.new()

test "those who are turned away can join the list, which lasts to the next run" {
  var desk = Desk.new(ann_confirmed())
  expect not desk.press("").contains("waiting")
  refusal = desk.press("aBob\r\r9-9:20\r")
  expect refusal.contains("No room for Bob.") and refusal.contains("ctrl-t join the waiting list")
  preview = desk.press(join)
  expect preview.contains("Bob joins the waiting list as number 1")
    and not preview.contains("Someone")
  expect desk.press("y").contains("Bob is waiting, as number 1.")
  expect desk.press("aCy\r\r14-15\r{join}").contains("Cy joins the waiting list as number 2")
  expect desk.press("yaDee\r\r9-10\rf").contains("Dee has 09:20")
  mistake = desk.press("aEve\r\r1-3\r{join}")
  expect mistake.contains(`"1-3" could be`) and not mistake.contains("join")
  _ = desk.press(escape)

  if each(false, true) { desk = Desk.new(files.load(".")) }
  expect desk.press("").contains("1 confirmed, 2 waiting")
  expect desk.booked() == "Ann 09:00 confirmed, Dee 09:20, Bob waiting, Cy waiting"
  expect single_spaced(io.read_text("running-order.txt"))
    .ends_with("1 Bob Grey 09:00-09:20\n2 Cy Grey 14:00-15:00")
  expect io.list_names("notes") == ["0900-ann.txt", "0920-dee.txt"]
}

test "the key to join goes by what the form says now" {
  var desk = Desk.new(ann_confirmed())
  before = copy Fs.files
  _ = desk.press("aBob\r\r9-9:20\r")
  expect desk.press("{clear}1-3{join}").contains(`"1-3" could be`) and desk.app.preview is none
  expect desk.press("{clear}13-15{join}").contains("Free 13:00-15:00")
  expect desk.press(escape).contains("Free 13-15") and Fs.files == before

  preview = desk.press("\r\r{clear}9-10{join}")  // A form reopens at its first field.
  expect preview.contains("Bob gets 09:20") and preview.contains("f book as flexible")
  _ = desk.press("yc")
  expect desk.booked() == "Ann 09:00 confirmed, Bob 09:20 confirmed"
}

test "the key to join works in every field" {
  var desk = Desk.new(ann_confirmed())
  expect desk.press("aBob\r\r9-9:20\r" + "\t".repeat(each(0..3))).contains("ctrl-t join")
  expect desk.press(join).contains("Bob joins")
}

test "someone who's booked isn't offered the list when their edit has no room" {
  var desk = Desk.new(each(ann_and_bob(), ann_and_bob().confirm(0)))
  expect not desk.press("e\r\r{clear}14-15\r{join}").contains("join")
  expect not desk.app.problem.is_empty() and desk.app.preview is none
}

test "the list shows who's waiting in order, and Esc goes back to the slots" {
  var desk = Desk.new(three_waiting())
  expect desk.press(down).contains("l list")
  lines = desk.press("l").lines()
  expect lines[3].contains("1 Dee Grey 09:40-10:00") and lines[4].contains("2 Eve Grey 09:00-09:20")
  expect lines[5].contains("3 Fay Grey 09:20-09:40")
  expect desk.press("cy{escape}").contains("3 of 3 slots booked")
    and desk.app.day == three_waiting()
  _ = desk.press(down)
  expect desk.app.selected == 2
}

test "x takes the selected person off the list after a yes, down to the last" {
  var desk = Desk.new(three_waiting())
  expect desk.press("l{down}x").contains("Take Eve, number 2, off the waiting list?")
  expect desk.press(escape).contains("2 Eve") and desk.app.day == three_waiting()

  screen = desk.press("xy")
  expect screen.contains("Took Eve off") and screen.contains("1 Dee") and screen.contains("2 Fay")
  expect desk.press("xy").contains("Took Fay off") and desk.press("xy").contains("Took Dee off")
  expect desk.press("xye").contains("Nobody is waiting") and desk.app.form is none
  expect desk.app.current().bookings == three_waiting().bookings and files.load(".") == desk.app.day
}

test "a long list scrolls, and shows long free times whole" {
  var long = ann_confirmed()
  for number in 1..=60 {
    long = long.add_waiting(request("Person {number}", "Grey", "11-12, 13-14, 15-16"))
  }

  var desk = Desk.new(long)
  first = desk.press("l")
  expect first.contains("15:00-16:00")
    and first.contains("escape back")
    and not first.contains("Person 60")
  expect desk.press(down.repeat(59)).contains("60 Person 60")
  expect desk.press("x").contains("Take Person 60")
}

test "the arrows are in the list as it opens, even from a long notice" {
  var desk = Desk.new(
    queue_of(20).add_waiting(request("Di", "Red", "9-10")).add_waiting(request("Ed", "Red", "9-10"))
  )
  _ = desk.press("aCy\r\r0-1\rf\tl{down}")
  expect desk.app.selected_waiting == 1
  _ = desk.press("\t{escape}")
  _ = desk.press(down)
  expect desk.app.selected == 1
}

test "a waiting person who's edited keeps their place, or is seated if they now fit" {
  var desk = Desk.new(ann_confirmed([("Bob", "9-9:20"), ("Cy", "9-9:20"), ("Dee", "9-9:20")]))
  expect desk.press("le{clear}Rob\r\r\r").contains("Rob is still waiting as number 1")
  expect desk.press("y").contains("1 Rob Grey")

  preview = desk.press("{down}e\r\r{clear}9-10\r")
  expect preview.contains("seat at 09:20 Cy") and not preview.contains("this name")
  _ = desk.press("y")
  expect desk.booked() == "Ann 09:00 confirmed, Cy 09:20, Rob waiting, Dee waiting"
  expect desk.app.notice.ends_with("Send new notes to Cy.") and io.exists("notes/0920-cy.txt")

  expect desk.press("{up}xy").contains("1 Dee Grey")
  _ = desk.press(escape)
  signup = desk.press("aDee\r\r9-10\r")
  expect signup.contains("Dee gets 09:40") and signup.contains("Someone with this name is waiting")
}

test "a waiting person's edit may need a chain, and warns of a shared name" {
  var desk = Desk.new(cy_waiting())
  expect desk.press("le\r\r{clear}1-3\r").contains(`"1-3" could be`)
  preview = desk.press("{clear}9-9:20\t{clear}Bob\r\r\r")
  expect preview.contains("seat at 09:00 Bob") and preview.contains("Another Bob has 09:40.")
  expect preview.contains("09:00 → 09:20 Ann") and preview.contains("09:20 → 09:40 Bob")
}

// Ann waits for the second backdrop, which then goes.
fn desk_without(backdrop: Name) -> Desk {
  var desk = Desk.new(day_of(20, [("9-10", "Grey"), ("10-11", backdrop)]))
  _ = desk.press("aAnn\r{down}\r11-12\r{join}yd\r\r\r{clear}9-12 Grey\ry")
  Desk.new(files.load("."))
}

test "someone whose backdrop goes keeps waiting for it, and is seated when it returns" {
  var desk = desk_without("White")
  before = desk.app.day
  expect desk.press("l").contains("1 Ann White isn't offered 11:00-12:00")
  form = desk.press("e")
  expect form.contains("( ) Grey, open") and form.contains("(•) White, not offered")
  expect desk.press("\r\r\r").contains("Ann is still waiting as number 1, with the White backdrop.")
  expect not desk.press("y").contains("Preview") and desk.app.day == before

  _ = desk.press(escape)
  returned = each("white", "White", "WHITE")
  expect desk.press("d\r\r\r{clear}9-11 Grey, 11-12 {returned}\r").contains("seat at 11:00 Ann")
  _ = desk.press("y")
  expect desk.booked() == "Ann 11:00"
}

test "someone whose backdrop has gone can choose one of the day's own" {
  var desk = desk_without("White")
  _ = desk.press("le\r{up}\r\ry")
  expect desk.booked() == "Ann 11:00" and desk.app.current().bookings[0].request.backdrop == "Grey"
}

test "a backdrop that returns with no room yet is offered again, and only once" {
  var desk = desk_without("White")
  expect desk.press("d\r\r\r, 13-14 WHITE\ryl").contains("1 Ann White 11:00-12:00")
  form = desk.press("e")
  expect form.contains("(•) White, open 13:00-14:00") and form.count("( )") == 1
}

test "a saved backdrop with a period in its name can return for someone who's waiting" {
  var desk = desk_without("Studio 1-2")
  _ = desk.press("d\r\r\r{clear}11-12 studio 1-2\ry")
  expect desk.booked() == "Ann 11:00"
}
