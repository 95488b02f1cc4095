// Warns of people who share a name, since they may be one person. Everyone is looked up in the day
// that the preview ends with, so each time and number is the final one.
import unicode
import ./day { Day, Place }
import ./layout { Name }
import ./previews { Preview }
import ./times { clock }

// Where everyone in a day is, by their name.
pub type Directory { places: Map<Text, List<Place>> }

pub fn Directory.of(current: Day) -> Directory {
  var places = Map<Text, List<Place>>()
  for index, booking in current.bookings {
    places.get_or_insert(unicode.name_key(booking.request.name), []).push(:booked(index))
  }

  for position, request in current.waiting {
    places.get_or_insert(unicode.name_key(request.name), []).push(:waiting(position))
  }

  Directory { places }
}

// Returns the place of everyone with this name, in the order of the bookings and then of the list.
fn Directory.places_of(self, name: Name) -> [Place] {
  @places.get(unicode.name_key(name)) else panic("someone in the day has that name")
}

pub fn Directory.is_shared(self, name: Name) -> Bool { @places_of(name).size > 1 }

// For the person that a preview is about, this gives the first namesake who's booked and the first
// who's waiting. If either of a pair comes off the list, that's left to `seating_warnings`.
pub fn subject_warnings(preview: Preview, own: Place) -> List<Text> {
  if preview.seats(own) { return [] }

  after = preview.after
  directory = Directory.of(after)
  var booked: Size? = none, waiting: Size? = none
  for place in directory.places_of(after.request_at(own).name) {
    if place == own or preview.seats(place) { continue }
    match place {
      :booked(index) => booked = booked else index
      :waiting(position) => waiting = waiting else position
    }
  }

  var warnings = List<Text>()
  if booked is some(index) {
    warnings.push("Someone with this name already has {clock(after.bookings[index].start)}.")
  }

  if waiting is some(position) {
    warnings.push("Someone with this name is waiting, as number {position + 1}.")
  }

  warnings
}

// For someone who comes off the list, this gives every namesake.
pub fn seating_warnings(after: Day, directory: Directory, own: Size) -> List<Text> {
  name = after.bookings[own].request.name
  directory.places_of(name).filter(place => place != :booked(own)).map(place => match place {
    :booked(index) => "Another {name} has {clock(after.bookings[index].start)}."
    :waiting(position) => "Another {name} is waiting, as number {position + 1}."
  })
}
