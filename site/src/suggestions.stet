// What the ask form offers to someone who may be about to ask a question again, since a repeat
// splits the backing.
import unicode
import ./telling_words { telling, words_in }

const most_suggested = 3

// What a wording is matched by. For a full queue, that's too slow to work out at each keystroke.
pub type Clues { key: Text, telling_words: Set<Text> }

pub fn clues(wording: Text) -> Clues {
  Clues { key: key_of(wording), telling_words: telling(words_in(wording)) }
}

// Returns positions in `waiting`, where each question is a list of its wordings. All that have the
// very words come first, and those that only resemble them fill any places that are left.
pub fn offered_for(typed: Clues, waiting: [List<Clues>]) -> List<Int> {
  var same: List<Int> = [], alike: List<Int> = []
  for at, wordings in waiting {
    if wordings.any(it => it.key == typed.key) {
      same.push(at)
    } else if wordings.any(it => typed.resembles(it)) {
      alike.push(at)
    }
  }

  alike.truncate(max(0, most_suggested - same.size))
  same + alike
}

// Two wordings have the same key if they differ only in case, spacing and a final question mark.
fn key_of(wording: Str) -> Text {
  (bare, _) = unicode.split_suffix_where(wording, it => it.is_space() or it is '?' | '？' | '؟')

  // Turkish pairs İ with i and I with ı, which Unicode's own folding doesn't.
  unicode.name_key(unicode.words(bare).join(" ")).replace("i\u{307}", "i").replace("ı", "i")
}

expect key_of("İptal mi?") == key_of("iptal mi") and key_of("Cafe\u{301}??") == key_of("café")
expect key_of("Ma?") != key_of("Má?") and key_of("Why? Now") != key_of("Why now")

// One word in common is usually chance.
fn Clues.resembles(self, other: Clues) -> Bool {
  @telling_words.count(word => other.telling_words.has(word)) >= 2
}

test "two telling words in common make a match" {
  asked = clues("What will residents' parking permits cost?")
  expect clues("Is a PERMIT needed for parking?").resembles(asked)
  expect not clues("What will happen to parking, parking?").resembles(asked)
  expect not clues("").resembles(asked)
}
