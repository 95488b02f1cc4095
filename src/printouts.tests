import ./layout
import ./samples { ann_and_bob, empty_day, request }

test "the running order has every slot and break, in order of time" {
  current = ann_and_bob().sign_up(request("Cy Young", "Grey", "9-9:20")).confirm(2)
  expect running_order(current) == """
    Running order for Acme
    12 March, Room 4

    Time         Backdrop  Name      Status
    09:00-09:20  Grey      Cy Young  confirmed
    09:20-09:40  Grey      Ann       flexible
    09:40-10:00  Grey      Bob       flexible
    10:00-11:00            (break)
    11:00-11:20  White     (open)
    11:20-11:40  White     (open)

    """
}

test "the running order ends with those who are waiting, and they get no notes" {
  current = ann_and_bob()
    .add_waiting(request("Zed Young", "White", "14-15, 9-9:20"))
    .add_waiting(request("Cy", "Brick", "all day"))
  expect notes(current) == notes(ann_and_bob())
  expect running_order(current) == running_order(ann_and_bob()) + """

    Waiting list

    No.  Name       Backdrop  Free
    1    Zed Young  White     14:00-15:00, 09:00-09:20
    2    Cy         Brick     all day

    """
}

test "a note has one person's appointment, and says whether it can move" {
  [ann, bob] = notes(ann_and_bob().confirm(1)) else panic("there should be two notes")
  expect ann.file_name == "0900-ann.txt" and ann.text == """
    Portrait appointment for Ann
    Acme
    12 March, Room 4

    Time:     09:00-09:20
    Backdrop: Grey

    You said that you're flexible, so this appointment may still move.
    It will stay within your free times: 09:00-09:40.

    """
  expect bob.text.ends_with(
    "09:20-09:40\nBackdrop: Grey\n\nThis appointment is confirmed, and won't move.\n"
  )
}

fn file_name_for(name: layout.Name) -> Text {
  notes(empty_day().sign_up(request(name, "Grey", "9-10")))[0].file_name
}

test "a name is made safe for a file" {
  expect file_name_for("Zoë O'Neil") == "0900-zoë-o-neil.txt"
  expect file_name_for("../../day.json") == "0900-day-json.txt"
  expect file_name_for("李".repeat(200)).size <= 255
}

test "any note's file is known for one later" (name: layout.Name) {
  expect is_note_name(file_name_for(name)) and not file_name_for(name).contains("/")
}

test "any note is known by what it says" (name: layout.Name, printed: day.Heading) {
  current = Day.new(printed, empty_day().layout).sign_up(request(name, "Grey", "9-10"))
  note = notes(current)[0]
  expect read_note(note.file_name, note.text)
    == StrayNote { file_name: note.file_name, person: name.trim(), time: "09:00" }
}
