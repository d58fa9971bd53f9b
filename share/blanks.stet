import unicode

// `Str.is_blank` only knows spaces and a few zero-width characters. No list could have them all,
// since a font may leave any character blank.
pub fn is_invisible(text: Str) -> Bool {
  for char in text.chars {
    if not draws_nothing(char) { return false }
  }

  true
}

fn draws_nothing(char: Char) -> Bool {
  is_control = char is '\u{0}'..='\u{1f}' | '\u{7f}'..='\u{9f}'
  is_empty_braille = char == '\u{2800}'
  char.is_space() or is_control or is_empty_braille or unicode.is_default_ignorable(char)
}

test "every space, control and zero-width character is invisible, and no letter or sign is" {
  fillers = "\u{115f}\u{1160}\u{2800}\u{3164}\u{ffa0}"
  for code in 0..=0x10ffff {
    char = Char.of(u32(code)) else continue
    text = "{char}"
    match unicode.category(char) {
      :control | :space_separator | :line_separator | :paragraph_separator => {
        expect is_invisible(text)
      }
      :format | :nonspacing_mark | :unassigned => if text.is_blank() { expect is_invisible(text) }
      else => expect is_invisible(text) == fillers.contains(text)
    }
  }
}

// Direction marks, a soft hyphen, joiners, a variation selector and a tag.
expect is_invisible(
  "\u{200e}\u{200f}\u{61c}\u{202e}\u{2066}\u{ad}\u{34f}\u{180e}\u{2064}\u{fe0f}\u{e0041}"
)

expect is_invisible("") and not is_invisible("\u{0}\u{200b}?\u{3164}")
