// How a name is matched with what the clerk types to find it.
import unicode

const printable = ascii_set_where(byte => byte is ' '..='~')

// Returns a key that's the same for names that look the same, whatever their case. Any run of
// spaces counts as one, or at either end as none, and a curly apostrophe as a straight one.
pub fn search_key(name: Str) -> Text {
  // Each key press goes through every product's name, and few of those need more.
  if name.skip(0, printable) == name.size and not name.contains("  ") {
    return name.trim().lower_ascii()
  }

  unicode.words(unicode.name_key(name)).join(" ").replace("‘", "'").replace("’", "'")
}
