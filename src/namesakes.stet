// Warns of people who share a name, since they may be one person. Everyone is looked up in the day
// that the preview ends with, so each time and number is the final one.
import unicode
import ./day { Day, Place }
import ./layout { Name }
import ./previews { Preview }
import ./times { clock }

// Where everyone with certain names is in a day.
pub type Directory { places: Map<Text, List<Place>> }

// A preview makes this each time that it's drawn, so it has just the names that will be looked up.
pub fn Directory.of(current: Day, names: [Name]) -> Directory {
  var places = Map.of(names, name => (unicode.name_key(name), List<Place>()))
  for index, booking in current.bookings {
    edit found = places.get(unicode.name_key(booking.request.name)) else continue
    found.push(:booked(index))
  }

  for position, request in current.waiting {
    edit found = places.get(unicode.name_key(request.name)) else continue
    found.push(:waiting(position))
  }

  Directory { places }
}

// Returns the place of everyone with this name, in the order of the bookings and then of the list.
fn Directory.places_of(self, name: Name) -> [Place] {
  @places.get(unicode.name_key(name)) else panic("the directory was made for that name")
}

pub fn Directory.is_shared(self, name: Name) -> Bool { @places_of(name).size > 1 }

// For the person that a preview is about, this gives the first namesake who's booked and the first
// who's waiting. If either of a pair comes off the list, that's left to `seating_warnings`.
pub fn subject_warnings(preview: Preview, own: Place) -> List<Text> {
  if preview.seats(own) { return [] }

  after = preview.after
  name = after.request_at(own).name
  directory = Directory.of(after, [name])
  var booked: Size? = none, waiting: Size? = none
  for place in directory.places_of(name) {
    if place == own or preview.seats(place) { continue }
    match place {
      :booked(index) => booked = booked else index
      :waiting(position) => waiting = waiting else position
    }
  }

  var warnings = List<Text>()
  if booked is some(index) {
    warnings.push("Someone with this name already has {clock(after.bookings[index].start)}.")
  }

  if waiting is some(position) {
    warnings.push("Someone with this name is waiting, as number {position + 1}.")
  }

  warnings
}

// For someone who comes off the list, this gives every namesake.
pub fn seating_warnings(after: Day, directory: Directory, own: Size) -> List<Text> {
  name = after.bookings[own].request.name
  directory.places_of(name).filter(place => place != :booked(own)).map(place => match place {
    :booked(index) => "Another {name} has {clock(after.bookings[index].start)}."
    :waiting(position) => "Another {name} is waiting, as number {position + 1}."
  })
}
