// How a lesson's number is written, and searched for.
pub fn lesson_code(number: Int) -> Text { "L-{number.zero_pad(3)}" }
