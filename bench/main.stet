// Times a sound level's plan over ten million samples, which is about three and a half minutes.
import lookahead { Item }
import random

const samples = 10_000_000

// Each ceiling is a gain in decibels. One sample in `spacing` is a peak that needs turning down.
fn time_limiter(spacing: Int) {
  var rng = random.new(1)
  items = List.filled_by(samples, _ => {
    Item { ceiling: if rng.below(spacing) == 0 { -12.0 * rng.float() } else { 0.0 } }
  })

  start = Clock.monotonic()
  profile = lookahead.highest(items, rise: _ => 0.005, fall: _ => 0.05)
  elapsed = Clock.monotonic() - start
  Console.print("a peak in {spacing}: {profile.phases.size.with_commas()} phases in {elapsed}")
}

fn main() {
  time_limiter(10_000)
  time_limiter(1)
}
