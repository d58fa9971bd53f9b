// Finds the questions that someone may be about to ask again, since a repeat splits the backing,
// and those that a host may want to merge.
import text_search
import unicode

const punctuation = ascii_set(".,;:!?()\"'/-")

const common_words: [Str] = [
  "about", "been", "could", "does", "from", "have", "more", "should", "that", "their", "there",
  "they", "think", "this", "were", "what", "when", "where", "which", "will", "with", "would",
  "your",
]

fn plain_words(text: Str) -> Set<Text> {
  var spaced = ""
  for char in text_search.fold(text).chars {
    spaced.push_char(
      if u8.of(u32(char)) is some(byte) and punctuation.has(byte) { ' ' } else { char }
    )
  }

  var found = Set<Text>()
  for word in spaced.words() { found.add(word) }

  found
}

// Each word is cut to its first five bytes, so that "permit" matches "permits".
fn telling(words: Set<Text>) -> Set<Text> {
  var found = Set<Text>()
  for word in words {
    if word.size >= 4 and not common_words.has(word) { found.add(word.first_bytes(5)) }
  }

  found
}

fn keywords(text: Str) -> Set<Text> { telling(plain_words(text)) }

// One word in common is usually chance.
fn resembles(typed: Set<Text>, question: Set<Text>) -> Bool {
  typed.count(word => question.has(word)) >= 2
}

// Two wordings have the same key if they differ only in case, spacing and a final question mark.
fn key_of(wording: Str) -> Text {
  (bare, _) = unicode.split_suffix_where(wording, it => it.is_space() or it is '?' | '？' | '؟')

  // Turkish pairs İ with i and I with ı, which Unicode's own folding doesn't.
  unicode.name_key(unicode.words(bare).join(" ")).replace("i\u{307}", "i").replace("ı", "i")
}

expect key_of("İptal mi?") == key_of("iptal mi") and key_of("Cafe\u{301}??") == key_of("café")
expect key_of("Ma?") != key_of("Má?") and key_of("Why? Now") != key_of("Why now")

// What a wording is matched by. For a full queue, that's too slow to work out at each keystroke.
pub type Clues { key: Text, words: Set<Text> }

pub fn clues(wording: Text) -> Clues { Clues { key: key_of(wording), words: keywords(wording) } }

const most_suggested = 3

// Returns positions in `waiting`, where each question is a list of its wordings. All that have the
// very words come first, and those that only resemble them fill any room that's left.
pub fn suggestions(typed: Str, waiting: [List<Clues>]) -> List<Int> {
  (key, words) = (key_of(typed), keywords(typed))
  var same: List<Int> = [], alike: List<Int> = []
  for at, wordings in waiting {
    if wordings.any(it => it.key == key) {
      same.push(at)
    } else if wordings.any(it => resembles(words, it.words)) {
      alike.push(at)
    }
  }

  alike.truncate(max(0, most_suggested - same.size))
  same + alike
}

// Returns the positions of `others`, where each question is a list of its wordings. One with many
// wordings goes by its closest, or it would be near to everything.
pub fn closest_first(question: [Text], others: [List<Text>]) -> List<Int> {
  words = plain_words(question.join(" "))
  wanted = telling(words)
  distances = others.map(wordings => wordings.map(it => distance(words, wanted, it)).min())
  List
    .filled_by(others.size, at => at)
    .sorted_by(at => distances[at] else panic("a question has a wording"))
}

// The telling words that it lacks matter most, then any words that it lacks, and last its length.
fn distance(words: Set<Text>, wanted: Set<Text>, text: Str) -> (Int, Int, Int) {
  theirs = plain_words(text)
  (
    wanted.size - telling(theirs).count(it => wanted.has(it)),
    words.size - theirs.count(it => words.has(it)),
    theirs.size,
  )
}

pub fn has_all_words(text: Str, search: Str) -> Bool {
  search.words().list().all(word => text_search.contains(text, word))
}

expect ["", "COST café", "cost tea"].map(it => has_all_words("What will the cafe cost?", it))
  == [true, true, false]

test "telling words make the closest match, in any one wording, and then other words do" {
  others: List<List<Text>> = [
    ["Noise?"],
    ["Is a bus for me?"],
    ["Permits?", "Parking?", "Needed?"],
    ["Fares?", "What will parking permits cost?"],
  ]
  expect closest_first(["Is a permit needed for parking?"], others) == [3, 2, 1, 0]
}

test "two telling words in common make a match" {
  asked = keywords("What will residents' parking permits cost?")
  expect resembles(keywords("Is a PERMIT needed for parking?"), asked)
  expect not resembles(keywords("What will happen to parking, parking?"), asked)
  expect not resembles(keywords(""), asked)
}
