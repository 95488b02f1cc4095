// The day's folder. day.json is the record of the day, and is replaced whole at each change. The
// running order and the notes are made from it, so they can always be made again.
import io
import json
import ./day { Day }
import ./printouts

// Returns none if no day has been saved there. A Day that breaks a rule can't be read.
pub fn load(folder: Path) -> Day? {
  saved = io.read("{folder}/day.json") catch io.Error { reason: :missing, .. } { return none }
  json.decode_saved<Day>(saved)
}

pub fn save(folder: Path, current: Day) {
  io.save("{folder}/day.json", json.pretty(json.encode(current)))
}

// Brings the running order and the notes into line with the day. A file that's already right isn't
// touched, so the newest notes are the ones to send.
pub fn publish(folder: Path, current: Day) {
  notes_folder: Path = "{folder}/notes"
  notes = printouts.notes(current)
  wanted = Set.of(notes.map(note => note.file_name))
  io.make_folders(notes_folder)

  // Old notes go first, so that even after a crash no two notes promise the same slot.
  for name in io.list_names(notes_folder) {
    if wanted.has(name) or not printouts.is_note_name(name) { continue }
    path: Path = "{notes_folder}/{name}"
    if io.read(path).starts_with(printouts.note_opening) { io.remove(path) }
  }

  save_if_changed("{folder}/running-order.txt", printouts.running_order(current))
  for note in notes {
    save_if_changed("{notes_folder}/{note.file_name}", note.text)
  }
}

fn save_if_changed(path: Path, text: Str) {
  existing = io.read(path) catch io.Error { reason: :missing, .. } { return io.save(path, text) }
  if existing != text.bytes { io.save(path, text) }
}
