// How the page writes its figures and lists.
import locale

pub fn watts(amount: Int) -> Text { "{amount.with_commas()} W" }

pub fn stopwatch(seconds: Int) -> Text {
  shown = max(0, seconds)
  (hours, minutes, rest) = (shown / 3600, shown / 60 % 60, (shown % 60).zero_pad(2))
  if hours > 0 { "{hours}:{minutes.zero_pad(2)}:{rest}" } else { "{minutes}:{rest}" }
}

// A battery's time is rounded down, so that it's never overstated.
pub fn runtime(seconds: Int?) -> Text {
  left = seconds else return "No load"
  if left == 0 { return "Empty" }
  if left < 60 { "Under 1 min" } else { "{(left / 60).with_commas()} min" }
}

pub fn few(names: [Text]) -> Text {
  if names.size <= 3 { return locale.list(names) }
  "{names[0]}, {names[1]} and {names.size - 2} more"
}

expect stopwatch(90_065) == "25:01:05"
expect stopwatch(605) == "10:05" and stopwatch(-3) == "0:00"
expect runtime(119) == "1 min" and runtime(59) == "Under 1 min" and runtime(0) == "Empty"
