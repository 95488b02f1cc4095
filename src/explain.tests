import ./samples { ann_and_bob, empty_day, layout_of, request }

test "moves are listed along the chain, whatever order people signed up in" {
  before =
    empty_day().sign_up(request("Bob", "Grey", "9:20-10")).sign_up(request("Ann", "Grey", "9-9:40"))
  after = before.sign_up(request("Cy", "Grey", "9-9:20"))
  ann = Move { index: 1, name: "Ann", from: 540, to: 560 }
  bob = Move { index: 0, name: "Bob", from: 560, to: 580 }
  expect moves(before, after, 540) == [ann, bob]
  expect moves(before, after, 560) == [bob, ann]
  expect moves(before, before, 540).is_empty()
}

test "a swap lists both people once, and leaves out whoever stays" {
  before = ann_and_bob().sign_up(request("Ann", "Grey", "all day"))
  after = before.revise(1, request("Bob", "Grey", "9-9:20"))
  ann = Move { index: 0, name: "Ann", from: 540, to: 560 }
  bob = Move { index: 1, name: "Bob", from: 560, to: 540 }
  expect moves(before, after, 560) == [bob, ann]
  expect moves(before, after, none) == [ann, bob]
}

test "a refusal says why, and what's still open" {
  expect refusal(ann_and_bob(), request("Cy", "White", "01-03"))
    == "No room for Cy. No White slot fits in 01:00-03:00. White is open 11:00-11:40."

  cy = request("Cy", "Grey", "9-9:20")
  expect refusal(ann_and_bob().confirm(0), cy)
    .ends_with("nowhere else to go. Grey is open 09:40-10:00.")
  expect refusal(ann_and_bob().sign_up(cy), cy).ends_with("Grey is fully booked.")
}

test "a refused undo gives the person's details, and says what became of their time" {
  before = ann_and_bob().cancel(1)
  ann = before.bookings[0]
  rest = before.cancel(0)
  taken = rest.sign_up(request("Cy", "Grey", "9-9:20"))
  expect no_way_back(taken, before.confirm(0).bookings[0])
    == "Can't bring back Ann, who wants Grey and is free 09:00-09:40. Cy now has 09:00, and has nowhere else to go. They were confirmed, so they can't be given another time."
  expect old_time_obstacle(taken.confirm(0), ann) == "Cy now has 09:00, and is confirmed."
  expect old_time_obstacle(rest.replan(rest.heading, layout_of(60, [("9-10", "Grey")])), ann)
    == "The slot at 09:00 now runs past their free times."
  expect no_way_back(rest.replan(rest.heading, layout_of(20, [("9-10", "White")])), ann)
    .ends_with("no longer has a Grey slot at 09:00. There's no room for them at another time.")
}
