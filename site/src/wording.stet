// Phrases that the screens put together.
import ../../src/places

pub fn about_place(place: places.Details) -> Text {
  var parts = List<Text>()
  if place.walk_minutes is some(minutes) { parts.push("{minutes} min walk") }
  if not place.note.is_blank() { parts.push(place.note) }
  parts.join(" · ")
}
