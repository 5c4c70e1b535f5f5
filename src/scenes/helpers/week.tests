// Dates and times in a scene.
import time
import server/scenarios { move_clock }

pub fn parse_time(text: Str) -> Moment { time.parse(text) else panic("that's a time") }

// These are in the week after a scene begins, so that the whole of Monday is still to come.
pub fn monday(time_of_day: Duration) -> Moment { parse_time("2027-03-08T00:00:00Z") + time_of_day }
pub fn tuesday(time_of_day: Duration) -> Moment { monday(24h + time_of_day) }
pub fn wednesday(time_of_day: Duration) -> Moment { monday(48h + time_of_day) }
pub fn thursday(time_of_day: Duration) -> Moment { monday(72h + time_of_day) }
pub fn friday(time_of_day: Duration) -> Moment { monday(96h + time_of_day) }

// The clock moves by whole milliseconds, and this never stops short.
pub fn set_clock(to: Moment) { move_clock(to - Clock.now().round_down(1ms)) }
