// Tells whether two buildings, or two options, would look the same on a page.
import unicode

// Two names have the same key if they differ only in case, spacing or invisible marks.
pub fn key(name: Str) -> Text {
  var visible = ""
  for char in name.chars {
    if not unicode.is_default_ignorable(char) { visible.push_char(char) }
  }

  unicode.name_key(unicode.words(visible).join(" "))
}
