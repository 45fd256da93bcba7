// Comparing what people have typed, such as two firms' names or the work on two lines.
import unicode

// Names that differ only in case or spacing give the same text.
pub fn as_read(name: Str) -> Text { unicode.words(unicode.name_key(name)).join("") }
