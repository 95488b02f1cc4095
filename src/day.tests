import ./samples { ann_and_bob, empty_day, grey_day, layout_of, request, summary, three_waiting }

test "a newcomer gets the earliest open slot that suits them, and nobody moves" {
  expect summary(ann_and_bob().sign_up(request("Cy", "Grey", "all day")))
    == "Ann 09:00, Bob 09:20, Cy 09:40"
  expect summary(empty_day().sign_up(request("Di", "White", "11:20-12, 9-11:20"))) == "Di 11:00"
}

test "flexible people move along to make room" {
  expect summary(ann_and_bob().sign_up(request("Cy", "Grey", "9-9:20")))
    == "Ann 09:20, Bob 09:40, Cy 09:00"
}

test "a confirmed person anywhere in the only chain means that there's no room" {
  cy = request("Cy", "Grey", "9-9:20")
  expect ann_and_bob().confirm(each(0, 1)).sign_up(cy) fails NoRoom { index: 2 }
}

test "a chain goes around a confirmed person" {
  day = empty_day().sign_up(request("Ann", "Grey", "9-10")).sign_up(request("Bob", "Grey", "9-10"))
  expect summary(day.confirm(1).sign_up(request("Cy", "Grey", "9-9:20")))
    == "Ann 09:40, Bob 09:20 confirmed, Cy 09:00"
}

test "the whole slot has to be free, though it may span two periods" {
  expect summary(empty_day().sign_up(request("Ann", "Grey", "9:10-9:20, 9-9:10"))) == "Ann 09:00"
  free = each("9-9:19", "9:01-9:39", "9-9:09, 9:10-9:20", "10-11", "11-12", "")
  expect empty_day().sign_up(request("Ann", "Grey", free)) fails NoRoom { .. }
}

test "a backdrop that the day doesn't have is never replaced by another" {
  expect empty_day().sign_up(request("Ann", "Brick", "all day")) fails NoRoom { .. }
}

test "canceling frees a slot, even a confirmed one, and moves nobody" {
  day = ann_and_bob().confirm(0).cancel(0)
  expect summary(day) == "Bob 09:20"
  expect summary(day.sign_up(request("Cy", "Grey", "9-9:20"))) == "Bob 09:20, Cy 09:00"
}

test "a revised person stays if they can, and otherwise their old slot is free for the chain" {
  expect summary(ann_and_bob().revise(1, request("Rob", "Grey", "all day")))
    == "Ann 09:00, Rob 09:20"
  expect summary(ann_and_bob().revise(1, request("Bob", "Grey", "9-9:20")))
    == "Ann 09:20, Bob 09:00"
  expect summary(ann_and_bob().revise(1, request("Bob", "White", "all day")))
    == "Ann 09:00, Bob 11:00"
}

test "a confirmed person can be revised only in ways that keep their slot" {
  day = ann_and_bob().confirm(0)
  expect summary(day.revise(0, request("Anne", "Grey", "8-9:20")))
    == "Anne 09:00 confirmed, Bob 09:20"
  expect day.revise(0, request("Ann", "Grey", "9:40-10")) fails NoRoom { .. }
  expect day.revise(0, request("Ann", "White", "all day")) fails NoRoom { .. }
}

test "a new layout moves only flexible people, and is refused if anyone would be left out" {
  day = ann_and_bob()
  late = layout_of(20, [("9-9:20", "White"), ("9:20-10", "Grey")])
  expect summary(day.replan(day.heading, layout_of(10, [("8-12", "Grey")]))) == summary(day)
  expect summary(day.replan(day.heading, late)) == "Ann 09:20, Bob 09:40"
  expect day.confirm(0).replan(day.heading, late) fails NoRoom { index: 0 }
  expect day.confirm(1).replan(day.heading, late) fails NoRoom { index: 0 }
  expect day.replan(day.heading, layout_of(30, [("9-9:30", "Grey")])) fails NoRoom { index: 1 }
}

test "those who lose their slots share out the open ones before anyone else is moved" {
  day = Day.new(empty_day().heading, layout_of(60, [("7-13", "Grey")]))
    .sign_up(request("Ann", "Grey", "7-8, 10-12"))
    .sign_up(request("Bob", "Grey", "8-11"))
    .sign_up(request("Cy", "Grey", "9-10, 12-13"))
  expect summary(day) == "Ann 07:00, Bob 08:00, Cy 09:00"
  expect summary(day.replan(day.heading, layout_of(60, [("9-13", "Grey")])))
    == "Ann 11:00, Bob 10:00, Cy 09:00"
}

test "a confirmed person keeps their start in a longer slot, if they're free for all of it" {
  day = ann_and_bob().confirm(0).cancel(1)
  expect summary(day.replan(day.heading, layout_of(40, [("8:20-12", "Grey")]))) == summary(day)
  expect day.replan(day.heading, layout_of(41, [("9-12", "Grey")])) fails NoRoom { index: 0 }
}

test "an earlier person who needs a chain is seated before a later one who needs none" {
  expect three_waiting().seat_waiting() == three_waiting()
  expect summary(three_waiting().cancel(1).seat_waiting())
    == "Ann 09:20, Cy 09:40 confirmed, Eve 09:00, Dee waiting, Fay waiting"
}

test "someone who was just seated moves for the next in line" {
  day = grey_day("9-9:40", [], [("Ann", "9-10"), ("Bob", "9-9:20"), ("Cy", "9-10")])
  expect summary(day.seat_waiting()) == "Ann 09:20, Bob 09:00, Cy waiting"
}

test "two people who asked for just the same thing are still two people" {
  day = grey_day("9-10", [], [("Ann", "9-9:20"), ("Bob", "14-15"), ("Ann", "9-9:20")])
  expect summary(day.seat_waiting()) == "Ann 09:00, Bob waiting, Ann waiting"
}

test "a canceled booking comes back at its own time, though an earlier slot is open" {
  day = ann_and_bob().confirm(1)
  expect summary(day.cancel(1).cancel(0).take_back(day.bookings[1])) == "Bob 09:20 confirmed"
}

test "flexible people move to give back a canceled time, though another slot is open" {
  day = grey_day("9-10", [("Ann", "9-10"), ("Bob", "9-10")], [])
  since = day.cancel(0).sign_up(request("Cy", "Grey", "9-9:40"))
  expect summary(since.take_back(day.bookings[0])) == "Bob 09:40, Cy 09:20, Ann 09:00"
}

test "a confirmed booking can't come back if its time is needed, or is gone" {
  day = ann_and_bob().confirm(0)
  rest = day.cancel(0)
  since = each(
    rest.sign_up(request("Cy", "Grey", "9-10")).confirm(1),
    rest.sign_up(request("Cy", "Grey", "9-9:20")),
    rest.replan(day.heading, layout_of(20, [("9:20-10", "Grey")])),
    rest.replan(day.heading, layout_of(20, [("9-9:20", "White"), ("9:20-10", "Grey")])),
    rest.cancel(0).replan(day.heading, layout_of(60, [("9-10", "Grey")])),
  )
  expect since.take_back(day.bookings[0]) fails NoRoom { .. }
}

test "a flexible person whose time can't be had gets another, if there's any room" {
  day = ann_and_bob()
  since = day.cancel(0).sign_up(request("Cy", "Grey", "9-9:20"))
  expect summary(since.take_back(day.bookings[0])) == "Bob 09:40, Cy 09:00, Ann 09:20"
  expect since.confirm(0).take_back(day.bookings[0]) fails NoRoom { .. }
}

test "a backdrop keeps its own spelling in an edited day that has it in two" {
  ann = ann_and_bob().bookings[0]
  expect ann.respelled(layout_of(20, [("8-9", "GREY"), ("9-10", "Grey")])) == ann
  expect ann.respelled(layout_of(20, [("9-10", "White")])) == ann
}
