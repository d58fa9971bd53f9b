// Finds the questions that someone may be about to ask again, since a repeat splits the backing.
import text_search

const punctuation = ascii_set(".,;:!?()\"'/-")

const common_words: [Str] = [
  "about", "been", "could", "does", "from", "have", "more", "should", "that", "their", "there",
  "they", "think", "this", "were", "what", "when", "where", "which", "will", "with", "would",
  "your",
]

// Each word is cut to its first five bytes, so that "permit" matches "permits".
pub fn keywords(text: Str) -> Set<Text> {
  var spaced = ""
  for char in text_search.fold(text).chars {
    spaced.push_char(
      if u8.of(u32(char)) is some(byte) and punctuation.has(byte) { ' ' } else { char }
    )
  }

  var found = Set<Text>()
  for word in spaced.words() {
    if word.size >= 4 and not common_words.has(word) { found.add(word.first_bytes(5)) }
  }

  found
}

// One word in common is usually chance.
pub fn resembles(typed: Set<Text>, question: Str) -> Bool {
  typed.size >= 2 and keywords(question).count(word => typed.has(word)) >= 2
}

test "two telling words in common make a match" {
  asked = "What will residents' parking permits cost?"
  expect resembles(keywords("Is a PERMIT needed for parking?"), asked)
  expect not resembles(keywords("What will happen to parking, parking?"), asked)
  expect not resembles(keywords(""), asked)
}
