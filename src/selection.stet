// Picks out the sightings of the drawings that were asked for.
import ./sightings { Sighting }

// Whether any named possibility is a drawing that was asked for.
spec fn may_be_wanted(sighting: Sighting, is_wanted: [Bool]) -> Bool {
  any each in sighting.possibilities { is_wanted.get(each.drawing) == true }
}

// `is_wanted` has an item for each drawing. A tie is kept whole, or it would pass for certain.
pub fn of(take sightings: List<Sighting>, is_wanted: [Bool]) -> List<Sighting> {
  claim result == (old sightings).filter(sighting => may_be_wanted(sighting, is_wanted))

  // No sighting is made up or loses a possibility, and none is lost if every drawing is wanted.
  claim every sighting in result { (old sightings).has(sighting) }
  claim if every wanted in is_wanted { wanted } { result == old sightings }

  sightings.retain(sighting => sighting.possibilities.any(each => is_wanted[each.drawing]))
  sightings
}
