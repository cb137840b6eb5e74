// Picks out the sightings of the drawings that were asked for.
import ./sightings { Sighting }

// `is_wanted` has an item for each drawing. A tie is kept whole, or it would pass for certain.
pub fn of(take sightings: List<Sighting>, is_wanted: [Bool]) -> List<Sighting> {
  sightings.retain(sighting => sighting.possibilities.any(each => is_wanted[each.drawing]))
  sightings
}
