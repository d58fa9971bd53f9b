test "any code is read in lower case, with any kind of space or dash in it" (
  picks: [u8; 6],
  at: u8,
) {
  var code = ""
  for pick in picks { code.push(alphabet[Int(pick) % alphabet.size]) }

  gap = Int(at) % (length + 1)
  for separator in "\t\n \u{a0}\u{2009}\u{200b}\u{202f}\u{3000}-\u{ad}\u{2010}\u{2011}–—−".chars {
    expect normalized("{code[..gap].lower_ascii()}{separator}{code[gap..]}") == code
  }
}
