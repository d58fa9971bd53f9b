// A spreadsheet of a talk's questions, so that the speaker can follow up on those that were missed.
import csv
import ../../src/board { Board, ShownQuestion }

pub fn in_order(room: Board, set_aside: [ShownQuestion]) -> List<ShownQuestion> {
  var questions = copy room.answered
  if room.on_stage is some(question) { questions.push(question) }
  questions + room.queue.map(it => it.question) + set_aside
}

pub fn as_csv(questions: [ShownQuestion]) -> Text {
  var sheet = csv.Writer.for_people(',', [:words, :words, :words, :general])
  sheet.write_row(["Question", "Asked by", "Status", "Backers"])
  for it in questions {
    sheet.write_row([it.text, it.asker else "", it.status.name.replace("_", " "), "{it.backers}"])
  }

  "\u{feff}{sheet.take_text()}"  // Excel needs this mark to read the file as UTF-8.
}
