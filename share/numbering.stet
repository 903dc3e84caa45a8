// How a lesson's number is written, and searched for.
import ./spelling { Names }

pub fn lesson_code(number: Int) -> Text { "L-{number.zero_pad(3)}" }

// What both the board and the Actions page find a lesson by.
pub fn lesson_names(number: Int, title: Text) -> Names { Names([lesson_code(number), title]) }
