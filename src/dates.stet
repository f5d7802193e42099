// How a date or a time is shown, which is always in UTC.
import zone

pub fn date_of(moment: Moment) -> Text { zone.format("%Y-%m-%d", moment) }
pub fn time_of(moment: Moment) -> Text { zone.format("%Y-%m-%d %H:%M UTC", moment) }
