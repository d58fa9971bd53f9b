// How weights, shares and counts are written.

// Up to two decimal places, without zeros at the end.
pub fn weight(value: F64) -> Text {
  fixed = value.to_fixed(2)
  fixed.strip_suffix(".00") else fixed.strip_suffix("0") else fixed
}

expect [0.0, 10.0, 1.5, 17.0 / 6.0].map(weight) == ["0", "10", "1.5", "2.83"]

// What someone's backing counts for, once this many of their picks have been answered.
pub fn share(answers: Int) -> Text {
  fractions: [Str] = ["1", "½", "⅓", "¼"]
  if fractions.get(answers) is some(fraction) { fraction } else { "1/{answers + 1}" }
}

expect [0, 1, 2, 3, 4].map(share) == ["1", "½", "⅓", "¼", "1/5"]

pub fn backers(count: Int) -> Text { count.with_noun("backer", "backers") }

pub fn times_asked(repeats: Int) -> Text {
  if repeats == 1 { "twice" } else { "{(repeats + 1).with_commas()} times" }
}

expect [1, 2, 1_199].map(times_asked) == ["twice", "3 times", "1,200 times"]
