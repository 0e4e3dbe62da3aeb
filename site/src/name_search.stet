// Finding a ruler in a table by the rules of share/names.stet, which a table's search doesn't know.
import text_search
import ../../share/names

// Returns the search itself if it's part of one of the names, and otherwise "". A row keeps that in
// a field that's searched but not shown, and so is found.
pub fn found_by(search: Str, known_as: [Text]) -> Text {
  words = names.plain(search)
  if known_as.any(it => text_search.contains(names.plain(it), words)) { search } else { "" }
}
