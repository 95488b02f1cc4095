import ./samples { ann_and_bob, empty_day, request }

test "moves are listed along the chain, whatever order people signed up in" {
  before =
    empty_day().sign_up(request("Bob", "Grey", "9:20-10")).sign_up(request("Ann", "Grey", "9-9:40"))
  after = before.sign_up(request("Cy", "Grey", "9-9:20"))
  ann = Move { index: 1, name: "Ann", from: 540, to: 560 }
  bob = Move { index: 0, name: "Bob", from: 560, to: 580 }
  expect moves(before, after, 540) == [ann, bob]
  expect moves(before, after, 560) == [bob, ann]
  expect moves(before, before, 540).is_empty()
}

test "a swap lists both people once, and leaves out whoever stays" {
  before = ann_and_bob().sign_up(request("Ann", "Grey", "all day"))
  after = before.revise(1, request("Bob", "Grey", "9-9:20"))
  ann = Move { index: 0, name: "Ann", from: 540, to: 560 }
  bob = Move { index: 1, name: "Bob", from: 560, to: 540 }
  expect moves(before, after, 560) == [bob, ann]
  expect moves(before, after, none) == [ann, bob]
}

test "a refusal says why, and what's still open" {
  expect refusal(ann_and_bob(), request("Cy", "White", "01-03"))
    == "No room for Cy. No White slot fits in 01:00-03:00. White is open 11:00-11:40."

  cy = request("Cy", "Grey", "9-9:20")
  expect refusal(ann_and_bob().confirm(0), cy)
    .ends_with("nowhere else to go. Grey is open 09:40-10:00.")
  expect refusal(ann_and_bob().sign_up(cy), cy).ends_with("Grey is fully booked.")
}
