// Tells whether two buildings, options or questions would look the same on a page.
import unicode
import ../share/terms { Terms }

// Two titles or buildings' names have the same key if they differ only in case, spacing or
// invisible marks.
pub fn key(name: Str) -> Text {
  var visible = ""
  for char in name.chars {
    if not unicode.is_default_ignorable(char) { visible.push_char(char) }
  }

  unicode.name_key(unicode.words(visible).join(" "))
}

// Two questions that have the same topic have one building, and titles that look the same.
pub fn topic(terms: Terms) -> (Text, Text) { (terms.building_id, key(terms.title)) }
