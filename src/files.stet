// The day's folder. day.json is the record of the day, and is replaced whole at each change. The
// running order and the notes are made from it, so they can always be made again.
import file_details
import io
import json
import ./day { Day }
import ./printouts { Note, StrayNote }

// The folder that was opened. The numbers identify it, since its path may come to lead elsewhere.
pub data Folder { path: Path, device: Int, inode: Int }

// The path leads to another folder or to none, so no file was changed.
pub data Moved {}

pub Moved is Shown {
  fn text(self) -> LogLine {
    "The folder was moved or replaced. Put it back, or reopen the day."
  }
}

// Makes the folder if it's missing, and records which one it is. The lock holds the folder open, so
// no other can get its identity, even if it's deleted.
pub fn lock(path: Path) -> (Folder, io.Lock) {
  claim never uses files except [io.make_folders, io.lock, file_details.metadata_of]

  io.make_folders(path)
  held = io.lock("{path}/", wait: 0s)
  opened = file_details.metadata_of(held.file)
  (Folder { path, device: opened.device, inode: opened.inode }, held)
}

fn Folder.check_in_place(self) {
  // A link is `invalid` if it now points to itself, and `denied` if it points to a folder above it.
  found = io.stat(@path) catch io.Error { reason: :invalid | :denied, .. } { none }
  if not (found is some(now) and now.device == @device and now.inode == @inode) { fail Moved {} }
}

// When the path was last looked up, it led to the folder that was opened.
spec fn Folder.was_found(self) -> Bool {
  last io.stat(@path) returned some(found) and found.device == @device and found.inode == @inode
}

fn day_file(folder: Path) -> Path { "{folder}/day.json" }

fn order_file(folder: Path) -> Path { "{folder}/running-order.txt" }

fn notes_folder(folder: Path) -> Path { "{folder}/notes" }

fn note_file(folder: Path, name: Str) -> Path { "{folder}/notes/{name}" }

// Returns none if no day has been saved there. A Day that breaks a rule can't be read.
pub fn load(folder: Path) -> Day? {
  claim before io.read(path, _) { path == day_file(folder) }
  claim if succeeds and result is some(current) {
    any io.read(_, _) returned written {
      any json.decode_saved<Day>(source) returned decoded {
        source == written and decoded == current
      }
    }
  }

  // A file that can't be read is never taken for a missing one, which a new day would replace.
  claim if succeeds and result is none {
    any io.read(_, _) failed e { e.reason is :missing }
  }

  saved = io.read(day_file(folder)) catch io.Error { reason: :missing, .. } { return none }
  json.decode_saved<Day>(saved)
}

// Whether the folder has a running order or a note. It fails if a file that may be one can't be
// read.
pub fn has_printouts(folder: Path) -> Bool {
  claim if succeeds and not result { io.exists(order_file(folder)) returned false }
  claim never uses files except [files.read]

  if io.exists(order_file(folder)) { return true }
  names = io.list_names(notes_folder(folder)) catch io.Error {
    reason: :missing | :not_folder,
    ..,
  } {
    return false
  }

  names.any(name => printouts.is_note_name(name) and note_in(folder, name) is not none)
}

pub fn save(folder: Folder, current: Day) {
  claim before io.save(path, written, durable) {
    path == day_file(folder.path) and json.means_as_saved(written, current) and durable
  }

  claim if succeeds { io.save returned _ }
  claim never uses files except [io.stat, io.save]

  // A folder that has taken the open one's place is never changed.
  claim before io.save(_, _, _) { folder.was_found() }
  claim if fails Moved(_) { io.save never called }

  folder.check_in_place()
  io.save(day_file(folder.path), json.pretty(json.encode(current)))
}

// Brings the running order and the notes into line with the day. A file that's already right isn't
// touched, so the newest notes are the ones to send. `earlier_notes` names files that are known to
// be notes, however they've been edited. Any other note that's deleted is added to `strays`, even
// if this then fails.
pub fn publish(
  folder: Folder,
  current: Day,
  earlier_notes: Set<Text>,
  edit strays: List<StrayNote>,
) {
  claim if succeeds {
    save_if_changed(order_file(folder.path), printouts.running_order(current)) returned _
      and publish_notes(folder.path, printouts.notes(current), _, _) returned _
  }

  // Nothing else is written, so this never touches day.json.
  claim before save_if_changed(path, text) {
    (path == order_file(folder.path) and text == printouts.running_order(current))
      or any note in printouts.notes(current) {
        path == note_file(folder.path, note.file_name) and text == note.text
      }
  }

  // A file is deleted only if it's known to be a note, or has just been read and found to be one.
  claim before io.remove(removed, _) {
    any name: Text {
      removed == note_file(folder.path, name)
        and (earlier_notes.has(name)
          or (last io.read(removed) returned contents
            and printouts.read_note(name, contents) is not none))
    }
  }

  claim accounts_for_deletions(folder.path, earlier_notes, strays)

  claim never uses files except [files.read, io.make_folders, io.sync, save_if_changed, io.remove]

  // A folder that has taken the open one's place is never changed.
  claim before io.make_folders(_, _) { folder.was_found() }
  claim before save_if_changed(_, _) { folder.was_found() }
  claim before io.remove(_, _) { folder.was_found() }

  folder.check_in_place()

  // The notes and the running order don't wait for each other.
  var failure: io.Error? = none
  publish_notes(folder.path, printouts.notes(current), earlier_notes, edit strays) catch e {
    failure = e
  }

  // A first save that failed may have left day.json unsynced, and the running order mustn't outlast
  // it in a power cut. For the notes, making their folder does this sync.
  if not io.exists(order_file(folder.path)) { io.sync(folder.path) }
  save_if_changed(order_file(folder.path), printouts.running_order(current))
  if failure is some(e) { fail e }
}

// Each file that has been deleted is one of the earlier notes, or one of the `strays`.
spec fn accounts_for_deletions(
  folder: Path,
  earlier_notes: Set<Text>,
  strays: [StrayNote],
) -> Bool {
  every io.remove(removed, _) returned _ {
    (any name in earlier_notes { removed == note_file(folder, name) })
      or any stray in strays { removed == note_file(folder, stray.file_name) }
  }
}

// Goes on past a file that can't be used, and fails at the end.
fn publish_notes(
  folder: Path,
  notes: [Note],
  earlier_notes: Set<Text>,
  edit strays: List<StrayNote>,
) {
  claim accounts_for_deletions(folder, earlier_notes, strays)
  claim if succeeds {
    every note in notes {
      save_if_changed(note_file(folder, note.file_name), note.text) returned _
    }
  }

  wanted = Set.of(notes.map(note => note.file_name))
  io.make_folders(notes_folder(folder))

  // Old notes go first, and one that may still be there holds back the new note for its time. So
  // even after a crash or a failure, no two notes promise the same slot.
  var failures = List<io.Error>(), held_times = Set<Text>()
  for name in io.list_names(notes_folder(folder)) {
    invariant held_times.is_empty() or not failures.is_empty()
    invariant accounts_for_deletions(folder, earlier_notes, strays)

    if wanted.has(name) or not printouts.is_note_name(name) { continue }
    remove_if_note(folder, name, earlier_notes, edit strays) catch e {
      failures.push(e)
      held_times.add(printouts.time_in(name))
    }
  }

  for i, note in notes {
    invariant if failures.is_empty() {
      every done in notes[..i] {
        save_if_changed(note_file(folder, done.file_name), done.text) returned _
      }
    }

    if held_times.has(printouts.time_in(note.file_name)) { continue }
    save_if_changed(note_file(folder, note.file_name), note.text) catch e { failures.push(e) }
  }

  if failures.first() is some(e) { fail e }
}

fn remove_if_note(folder: Path, name: Str, earlier_notes: Set<Text>, edit strays: List<StrayNote>) {
  path = note_file(folder, name)
  if earlier_notes.has(name) { return io.remove(path) }

  stray = note_in(folder, name) else return
  io.remove(path) catch e {
    // A removal can fail after the file has gone, so it's reported unless it's seen to be there.
    if not (io.exists(path) catch _ { false }) { strays.push(stray) }
    fail e
  }

  strays.push(stray)
}

fn note_in(folder: Path, name: Str) -> StrayNote? {
  path = note_file(folder, name)
  contents = io.read(path) catch io.Error { reason: :is_folder | :not_file | :missing, .. } {
    return none
  }

  printouts.read_note(name, contents)
}

fn save_if_changed(path: Path, text: Str) {
  claim before io.save(saved, written, _) { saved == path and written == text.bytes }
  claim if succeeds {
    io.save returned _ or (last io.read(path) returned found and found == text.bytes)
  }

  existing = io.read(path) catch io.Error { reason: :missing, .. } { return io.save(path, text) }
  if existing != text.bytes { io.save(path, text) }
}
