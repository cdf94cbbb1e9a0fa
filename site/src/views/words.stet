// How the page writes its figures.

pub fn watts(amount: Int) -> Text { "{amount.with_commas()} W" }

// Minutes and seconds, as on a stopwatch.
pub fn stopwatch(seconds: Int) -> Text {
  shown = max(0, seconds)
  "{shown / 60}:{(shown % 60).zero_pad(2)}"
}

// A battery's time is rounded down, so that it's never overstated.
pub fn runtime(seconds: Int?) -> Text {
  left = seconds else return "No load"
  if left == 0 { return "Empty" }
  if left < 60 { "Under 1 min" } else { "{(left / 60).with_commas()} min" }
}

expect stopwatch(605) == "10:05" and stopwatch(-3) == "0:00"
expect runtime(119) == "1 min" and runtime(59) == "Under 1 min" and runtime(0) == "Empty"
