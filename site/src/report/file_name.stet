// A file is named for its title and for what's in it, so that a key isn't handed out by mistake.
import unicode

// A disk allows 255 bytes, and Chromium may add " (100)" and ".crdownload" while it saves.
const max_bytes = 238

// `ending` is such as " (key).svg". The title is cut short between whole letters, to leave it room.
pub fn write(title: Str, ending: Str, max_title_bytes: Size = max_bytes) -> Text {
  room = min(max_title_bytes, max_bytes - ending.size)
  var kept = ""
  for letter in unicode.graphemes(title.trim()) {
    if kept.size + letter.size > room { break }
    kept.add(letter)
  }

  "{if kept.is_empty() { "Supply and demand" } else { kept }}{ending}"
}
