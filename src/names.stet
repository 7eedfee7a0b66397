// The rule for names in the inputs. Spaces around a name are dropped as it's read. What's left of a
// mill, a species or a grade is shown as it is, and compared by its key.
import unicode

// Removes any kind of space from around a name.
pub fn trim_name(name: Str) -> Str { unicode.trim_where(name, is_any_space) }

// Unicode's white space leaves out the spaces that have no width.
pub fn is_any_space(c: Char) -> Bool {
  c.is_space() or c is '\u{180e}' | '\u{200b}' | '\u{2060}' | '\u{feff}'
}

// Names have the same key if they differ only in case and spacing.
pub fn name_key(name: Str) -> Text { unicode.name_key(unicode.words(name).join(" ")) }

pub fn is_same_name(a: Str, b: Str) -> Bool { name_key(a) == name_key(b) }
