// A question's wordings, and someone's part in them. Only a merged question has more than one.
import ../../src/audience { Seat }
import ../../src/board { ShownQuestion, Wording }

// The lead's comes first.
pub fn texts(question: ShownQuestion) -> List<Text> {
  [question.text] + question.repeats.map(it => it.text)
}

fn includes_any(question: ShownQuestion, ids: [Text]) -> Bool {
  ids.has(question.id) or question.repeats.any(it => ids.has(it.id))
}

pub fn is_backed(seat: Seat, question: ShownQuestion) -> Bool {
  includes_any(question, seat.backed_ids)
}

pub fn is_mine(seat: Seat, question: ShownQuestion) -> Bool {
  is_backed(seat, question) or includes_any(question, seat.asked_ids)
}

pub fn my_repeats(seat: Seat, question: ShownQuestion) -> List<Wording> {
  question.repeats.filter(it => seat.backed_ids.has(it.id) or seat.asked_ids.has(it.id))
}
