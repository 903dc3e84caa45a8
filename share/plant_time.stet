// The plant's clock. Saudi Arabia is three hours ahead of UTC all year.
import time

pub const zone = "Asia/Riyadh"

pub fn date_at(moment: Moment) -> time.Date { time.date(moment + 3h) }
