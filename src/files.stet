// The day's folder. day.json is the record of the day, and is replaced whole at each change.
import io
import json
import ./day { Day }

// Returns none if no day has been saved there. A Day that breaks a rule can't be read.
pub fn load(folder: Path) -> Day? {
  saved = io.read("{folder}/day.json") catch io.Error { reason: :missing, .. } { return none }
  json.decode_saved<Day>(saved)
}

pub fn save(folder: Path, current: Day) {
  io.save("{folder}/day.json", json.pretty(json.encode(current)))
}
