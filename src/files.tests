import system { FakeDisk }
import ./samples { ann_and_bob }

with Fs, Disk, FileInfo, FileControl = FakeDisk.new()

test "a day reads back as it was saved" {
  expect load(".") is none
  save(".", ann_and_bob().confirm(1))
  expect load(".") == ann_and_bob().confirm(1)
}

// Changes the saved day by hand, and returns what's then wrong with it.
fn flaw_after_editing(original: Str, replacement: Str) -> Text {
  io.save("day.json", json.encode(ann_and_bob()).replace(original, replacement))
  _ = load(".") catch e { return "{e}" }
  "nothing"
}

test "a file that breaks a rule is refused" {
  ann = `"start":540,"is_confirmed"`
  expect flaw_after_editing(ann, `"start":580,"is_confirmed"`).contains("outside their free times")
  expect flaw_after_editing(ann, `"start":560,"is_confirmed"`).contains("the same slot")
  expect flaw_after_editing(ann, `"start":545,"is_confirmed"`).contains("isn't in a slot")
  expect flaw_after_editing(`"Ann","backdrop":"Grey"`, `"Ann","backdrop":"White"`)
    .contains("their backdrop")
  expect flaw_after_editing(`"start":660`, `"start":590`).contains("overlap")
  expect flaw_after_editing(`"Ann"`, `"\u001b[2J"`).contains("name")
}
