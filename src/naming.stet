// Comparing the names that the committee types.
import unicode

// Whether two names differ only in case, in spacing, or by characters that aren't drawn.
pub fn look_alike(first: Str, second: Str) -> Bool { key(first) == key(second) }

fn key(name: Str) -> Text {
  drawn = unicode.split_where(name, unicode.is_default_ignorable).join("")
  unicode.name_key(unicode.words(drawn).join(" "))
}
