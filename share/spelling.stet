// How names and households are matched, on the server and in the page.
import unicode

// Names share a key if they differ only in case, in spacing or in characters that aren't drawn.
pub fn spelling_key(name: Str) -> Text {
  drawn = unicode.split_where(name, unicode.is_default_ignorable).join("")
  unicode.name_key(unicode.words(drawn).join(" "))
}
