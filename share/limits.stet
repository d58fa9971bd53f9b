// This much ordinary text still fits on the public screen, in type that the back row can read.
pub const max_question_chars = 280
