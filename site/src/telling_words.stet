// The words that two questions can have in common. suggestions.stet and lead_search.stet both
// compare questions by these.
import text_search

const punctuation = ascii_set(".,;:!?()\"'/-")

const common_words: [Str] = [
  "about", "been", "could", "does", "from", "have", "more", "should", "that", "their", "there",
  "they", "think", "this", "were", "what", "when", "where", "which", "will", "with", "would",
  "your",
]

// Without case, accents or punctuation.
pub fn words_in(text: Str) -> Set<Text> {
  var spaced = ""
  for char in text_search.fold(text).chars {
    spaced.push_char(
      if u8.of(u32(char)) is some(byte) and punctuation.has(byte) { ' ' } else { char }
    )
  }

  var found = Set<Text>()
  for word in spaced.words() { found.add(word) }

  found
}

// Those that are neither short nor common. Each is cut to its first five bytes, so that "permit"
// matches "permits".
pub fn telling(words: Set<Text>) -> Set<Text> {
  var found = Set<Text>()
  for word in words {
    if word.size >= 4 and not common_words.has(word) { found.add(word.first_bytes(5)) }
  }

  found
}
