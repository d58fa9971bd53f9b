// How the merge dialog orders and searches the questions that the host could choose as a lead.
import text_search
import ./telling_words { telling, words_in }

// Returns the positions of `others`, where each question is a list of its wordings. One with many
// wordings goes by its closest, or it would be near to everything.
pub fn closest_first(question: [Text], others: [List<Text>]) -> List<Int> {
  words = words_in(question.join(" "))
  wanted = telling(words)
  distances = others.map(wordings => wordings.map(it => distance(words, wanted, it)).min())
  List
    .filled_by(others.size, at => at)
    .sorted_by(at => distances[at] else panic("a question has a wording"))
}

// The telling words that it lacks matter most, then any words that it lacks, and last its length.
fn distance(words: Set<Text>, wanted: Set<Text>, text: Str) -> (Int, Int, Int) {
  theirs = words_in(text)
  (
    wanted.size - telling(theirs).count(it => wanted.has(it)),
    words.size - theirs.count(it => words.has(it)),
    theirs.size,
  )
}

pub fn has_all_words(text: Str, search: Str) -> Bool {
  search.words().list().all(word => text_search.contains(text, word))
}

expect ["", "COST café", "cost tea"].map(it => has_all_words("What will the cafe cost?", it))
  == [true, true, false]

test "telling words make the closest match, in any one wording, and then other words do" {
  others: List<List<Text>> = [
    ["Noise?"],
    ["Is a bus for me?"],
    ["Permits?", "Parking?", "Needed?"],
    ["Fares?", "What will parking permits cost?"],
  ]
  expect closest_first(["Is a permit needed for parking?"], others) == [3, 2, 1, 0]
}
