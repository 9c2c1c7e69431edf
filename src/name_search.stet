// Searches a line for a column's name. Every undated line is searched, so this has to be quick.
import unicode

// Whether `text` has `name` anywhere, in any case. A quote in the name may be doubled, as in CSV.
pub fn has_name(text: [u8], name: Str) -> Bool {
  // Few lines or names need folding, and the others are much quicker to search as they are.
  if name.is_ascii() and not name.has('"') and not has_folding_to_ascii(text) {
    first = name.get(0) else return true
    return has_from(text, first.lower_ascii(), name) or has_from(text, first.upper_ascii(), name)
  }

  (whole, part) = (unicode.fold_simple(text.utf8_lossy()), unicode.fold_simple(name))
  whole.contains(part) or (part.has('"') and whole.contains(part.replace(`"`, `""`)))
}

// The long s and the Kelvin sign are the only other characters that fold to ASCII letters.
fn has_folding_to_ascii(text: [u8]) -> Bool {
  not text.is_ascii() and (text.contains("\u{17f}") or text.contains("\u{212a}"))
}

// Whether `text` has `name` somewhere, ignoring ASCII case, with `first` as its first byte.
fn has_from(text: [u8], first: u8, name: Str) -> Bool {
  var rest = text
  while rest.find(first) is some(at) {
    if rest[at..].starts_with_no_case_ascii(name) { return true }
    rest = rest[at + 1..]
  }

  false
}
