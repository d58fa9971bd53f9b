// A spreadsheet of a talk's questions, so that the speaker can follow up on those that were missed.
import csv
import ../../src/board { Board, ShownQuestion }

pub fn in_order(board: Board, set_aside: [ShownQuestion]) -> List<ShownQuestion> {
  var questions = copy board.answered
  if board.on_stage is some(question) { questions.push(question) }
  questions + board.queue.map(it => it.question) + set_aside
}

pub fn as_csv(questions: [ShownQuestion]) -> Text {
  var sheet = csv.Writer.for_people(',', [:words, :words, :words, :general, :words])
  sheet.write_row(["Question", "Asked by", "Status", "Backers", "Merged into"])
  for it in questions {
    status = it.status.name.replace("_", " ")
    sheet.write_row([it.text, it.asker else "", status, "{it.backers}", ""])
    for repeat in it.repeats {
      sheet.write_row([repeat.text, repeat.asker else "", status, "", it.text])
    }
  }

  "\u{feff}{sheet.take_text()}"  // Excel needs this mark to read the file as UTF-8.
}
