// How ingredients' names are compared.
import unicode

// Drops what a reader would overlook: case, extra spaces, width and characters that aren't drawn.
pub fn plain_name(name: Str) -> Text {
  drawn = unicode.split_where(name, unicode.is_default_ignorable).join("")
  unicode.name_key(unicode.words(unicode.nfkc(drawn)).join(" "))
}
