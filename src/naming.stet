// When two names count as the same. The board shows only names, so what matters is how they look.
import unicode

// Names have the same key if they differ only in case, spacing or characters that can't be seen.
// It's empty if there's nothing to see.
pub fn key(name: Str) -> Text { unicode.name_key(words_without(name, is_invisible)) }

fn is_invisible(c: Char) -> Bool {
  unicode.is_default_ignorable(c) or (unicode.category(c) is :control and not c.is_space())
}

// The words of `name`, with one space between them.
fn words_without(name: Str, is_dropped: fn(Char) -> Bool) -> Text {
  var kept = ""
  for c in name.chars {
    if not is_dropped(c) { kept.push_char(c) }
  }

  unicode.words(kept).join(" ")
}

expect key(" Zürich\u{a0} OF\u{ad}FICE\u{200e}") == "zürich office"
expect key("Zurich") != key("Zürich") and key("Relay 1") != key("Relay1")
