// The day's folder. day.json is the record of the day, and is replaced whole at each change. The
// running order and the notes are made from it, so they can always be made again.
import io
import json
import ./day { Day }
import ./printouts

fn day_file(folder: Path) -> Path { "{folder}/day.json" }

fn note_file(folder: Path, name: Str) -> Path { "{folder}/notes/{name}" }

// Returns none if no day has been saved there. A Day that breaks a rule can't be read.
pub fn load(folder: Path) -> Day? {
  claim before io.read(path, _) { path == day_file(folder) }
  claim if succeeds and result is some(current) {
    any io.read(_, _) returned written {
      any json.decode_saved<Day>(source) returned decoded {
        source == written and decoded == current
      }
    }
  }

  // A file that can't be read is never taken for a missing one, which a new day would replace.
  claim if succeeds and result is none {
    any io.read(_, _) failed e { e.reason is :missing }
  }

  saved = io.read(day_file(folder)) catch io.Error { reason: :missing, .. } { return none }
  json.decode_saved<Day>(saved)
}

pub fn save(folder: Path, current: Day) {
  claim before io.save(path, written, durable) {
    path == day_file(folder) and json.means_as_saved(written, current) and durable
  }

  claim if succeeds { io.save returned _ }
  claim never uses files except [io.save]

  io.save(day_file(folder), json.pretty(json.encode(current)))
}

// Brings the running order and the notes into line with the day. A file that's already right isn't
// touched, so the newest notes are the ones to send. `earlier_notes` names files that are known to
// be notes, however they've been edited.
pub fn publish(folder: Path, current: Day, earlier_notes: Set<Text> = Set()) {
  claim if succeeds {
    save_if_changed(text: printouts.running_order(current)) returned _
  }

  // A file is deleted only if it's known to be a note, or has just been read and found to be one.
  claim before io.remove(removed, _) {
    any name: Text {
      removed == note_file(folder, name)
        and (earlier_notes.has(name)
          or (last io.read(removed) returned contents and printouts.is_note(name, contents)))
    }
  }

  claim never uses files except [files.read, io.make_folders, io.save, io.remove]

  notes_folder: Path = "{folder}/notes"
  notes = printouts.notes(current)
  wanted = Set.of(notes.map(note => note.file_name))
  io.make_folders(notes_folder)

  // Old notes go first, so that even after a crash no two notes promise the same slot.
  for name in io.list_names(notes_folder) {
    if wanted.has(name) or not printouts.is_note_name(name) { continue }
    path = note_file(folder, name)
    if earlier_notes.has(name) or printouts.is_note(name, io.read(path)) { io.remove(path) }
  }

  save_if_changed("{folder}/running-order.txt", printouts.running_order(current))
  for note in notes {
    save_if_changed(note_file(folder, note.file_name), note.text)
  }
}

fn save_if_changed(path: Path, text: Str) {
  existing = io.read(path) catch io.Error { reason: :missing, .. } { return io.save(path, text) }
  if existing != text.bytes { io.save(path, text) }
}
