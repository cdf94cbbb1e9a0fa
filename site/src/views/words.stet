// How the page writes its figures and lists.
import locale
import ../rules/outage { Time }

pub fn watts(amount: Int) -> Text { "{amount.with_commas()} W" }

pub fn stopwatch(seconds: Int) -> Text {
  shown = max(0, seconds)
  (hours, whole, rest) = (shown / 3600, shown / 60 % 60, (shown % 60).zero_pad(2))
  if hours > 0 { "{hours}:{whole.zero_pad(2)}:{rest}" } else { "{whole}:{rest}" }
}

pub fn minutes(count: Int) -> Text { count.with_noun("minute", "minutes") }

// By the device's clock, as in "08:50 on Mar 1, 2027".
pub fn time_and_date(at: Time) -> Text { "{clock_time(at)} on {date(at)}" }

pub fn time_from_now(at: Time, now: Time) -> Text {
  if date(at) == date(now) { "{clock_time(at)} today, {date(at)}" } else { time_and_date(at) }
}

fn date(at: Time) -> Text { locale.moment_date(Moment.from_seconds(at)) }

fn clock_time(at: Time) -> Text {
  offset = locale.utc_offset(Moment.from_seconds(at)) else panic("the device knows its own zone")
  minute = (at + offset.ms() / 1000).floor_div(60).floor_mod(24 * 60)
  "{(minute / 60).zero_pad(2)}:{(minute % 60).zero_pad(2)}"
}

// A battery's time is rounded down, so that it's never overstated.
pub fn runtime(seconds: Int?) -> Text {
  left = seconds else return "No load"
  if left == 0 { return "Empty" }
  if left < 60 { "Under 1 min" } else { "{(left / 60).with_commas()} min" }
}

pub fn few(names: [Text]) -> Text {
  if names.size <= 3 { return locale.list(names) }
  "{names[0]}, {names[1]} and {names.size - 2} more"
}

expect stopwatch(90_065) == "25:01:05"
expect stopwatch(605) == "10:05" and stopwatch(-3) == "0:00"
expect runtime(119) == "1 min" and runtime(59) == "Under 1 min" and runtime(0) == "Empty"
