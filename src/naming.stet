// When two names count as the same, and when a name or a note is blank. The board shows only names,
// so what matters is how they look.
import calls
import unicode

// Names have the same key if they differ only in case, spacing or characters that can't be seen.
// It's empty if there's nothing to see.
pub fn key(name: Str) -> Text { unicode.name_key(words_without(name, is_invisible)) }

// Whether they differ in nothing but case or spacing.
pub fn is_respelling(name: Str, of: Str) -> Bool {
  key(name) == key(of) and spelling(name) == spelling(of)
}

fn spelling(name: Str) -> Text { unicode.name_key(unicode.words(name).join(" ")) }

pub fn is_blank(text: Str) -> Bool { key(text).is_empty() }

// Drops the spare spaces and invisible characters that come with a pasted name.
pub fn tidy(name: Str) -> Text {
  words_without(name, c => is_invisible(c) and not shapes_its_neighbors(c))
}

// The same for a form's field `name`, which is refused with `if_blank` if there's nothing to see.
// What's left fits any limit that `typed` did.
pub fn tidy_or_refuse(typed: Str, if_blank: Str) -> Text {
  if is_blank(typed) { fail calls.invalid(if_blank, field: "name") }
  tidy(typed)
}

// Persian and emoji are among those that need the joiners and the variation selectors.
fn shapes_its_neighbors(c: Char) -> Bool {
  c is '\u{200c}' | '\u{200d}' or unicode.mark_category(c) is not none
}

// A tab or a line break is a control character too, but counts as a space.
fn is_invisible(c: Char) -> Bool {
  unicode.is_default_ignorable(c)
    or (unicode.category(c) is :control | :format and not c.is_space())
    or is_empty_glyph(c)
}

// Unicode counts these as symbols, letters or marks, though they draw nothing.
table is_empty_glyph(c: Char) -> Bool {
  '\u{2800}'                => true  // the blank Braille cell
  '\u{fffc}'                => true  // the stand-in for an object
  '\u{13441}'..='\u{13442}' => true  // the Egyptian blanks
  '\u{16fe4}'               => true  // the Khitan filler
  '\u{1d159}'               => true  // music's null notehead
  else                      => false
}

// The words of `name`, with one space between them.
fn words_without(name: Str, is_dropped: fn(Char) -> Bool) -> Text {
  var kept = ""
  for c in name.chars {
    if not is_dropped(c) { kept.push_char(c) }
  }

  unicode.words(kept).join(" ")
}

expect key(" Zürich\u{a0} OF\u{ad}FICE\u{200e}") == "zürich office"
expect key("Zurich") != key("Zürich") and key("Relay 1") != key("Relay1")
expect tidy("\u{202e}Os\u{ad}lo \u{200b} office\n") == "Oslo office"
expect tidy("👩\u{200d}💻 ☎\u{fe0f}") == "👩\u{200d}💻 ☎\u{fe0f}"
expect tidy("Ann\u{2800}Berg\u{fff9}") == "AnnBerg" and tidy("Ann\tBerg") == "Ann Berg"
expect key("O'Brien") != key("O’Brien")

test "tidying never lengthens a name, or changes its key" (name: Text) {
  expect tidy(name).char_count() <= name.char_count() and key(tidy(name)) == key(name)
}
