// When two things that people have typed or pasted are the same name.
import unicode

// Texts have the same key if they differ only in case, in the kind or the length of a space, in the
// kind of a hyphen, or in characters that don't show.
pub fn key(text: Str) -> Text {
  var visible = ""
  for c in text.chars {
    if is_hyphen(c) {
      visible.push('-')
    } else if not unicode.is_default_ignorable(c) {
      visible.push_char(c)
    }
  }

  unicode.name_key(unicode.words(visible).join(" "))
}

// Unicode's hyphens and dashes, and its minus sign.
fn is_hyphen(c: Char) -> Bool { c is '\u{2010}'..='\u{2015}' | '\u{2212}' }

expect Set.of(["FD-150", "FD 150", "FD150", "FD-15 0", "FD--150"].map(key)).size == 5
