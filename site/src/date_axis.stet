// An axis of time, with ticks at the reader's own midnights. There are few enough to fit on a
// phone.
import locale
import time { Date, TimeOfDay }
import ./axis { Axis, Tick }

const day_ms = 86_400_000

// It has a day to spare at each end, so even a single reading has room.
pub fn around(moments: [Moment]) -> Axis {
  times = moments.map(it => it.ms())
  Axis { low: (times.min() else 0) - day_ms, high: (times.max() else 0) + day_ms }
}

pub fn ticks(times: Axis) -> List<Tick> {
  start = Moment.checked_from_ms(times.low) else return []
  first = locale.local_date(start) else return []
  days = (times.high - times.low) / day_ms
  labels = if days < 150 { day_labels(first, days) } else { month_labels(first, days / 30) }
  labels.filter_map(((day, label)) => {
    midnight = try locale.moment_at(day, TimeOfDay.from_ms_since_midnight(0))
    percent = times.across(midnight.ms())
    if 0.0 <= percent <= 100.0 { Tick { percent, label } } else { none }
  })
}

fn day_labels(first: Date, days: Int) -> List<(Date, Text)> {
  List.filled_by(5, i => 1 + i * (days / 5 + 1)).filter_map(offset => {
    day = try first.plus_days(offset)
    (day, locale.date(day, :month_and_day))
  })
}

fn month_labels(first: Date, months: Int) -> List<(Date, Text)> {
  gap = [2, 3, 6, 12, 24, 60, 120].first_where(it => it * 5 > months) else 600
  start = (first.year * 12 + first.month - 1) / gap * gap
  List.filled_by(7, i => start + i * gap).filter_map(count => {
    day = try Date.of(count / 12, count % 12 + 1, 1)
    month = if gap < 12 { "{locale.month_name(day.month, short: true)} " } else { "" }
    (day, "{month}{day.year}")
  })
}
