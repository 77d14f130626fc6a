// Times a sound level's plan over ten million samples, which is about three and a half minutes.
import lookahead { Amounts, Item }
import random

const samples = 10_000_000

// Each ceiling is a gain in decibels. One sample in `spacing` is a peak that needs turning down.
fn time_limiter(spacing: Int) {
  var rng = random.new(1)
  items = List.filled_by(samples, _ => {
    Item { ceiling: if rng.below(spacing) == 0 { -12.0 * rng.float() } else { 0.0 } }
  })

  start = Clock.monotonic()
  profile = lookahead.highest(items, rise: _ => 0.005, fall: _ => 0.05)
  elapsed = Clock.monotonic() - start
  Console.print("a peak in {spacing}: {profile.phases.size.with_commas()} phases in {elapsed}")
  time_live(items)
}

// The same sound, as it would arrive in blocks.
fn time_live(items: [Item<F64>]) {
  start = Clock.monotonic()
  phases = count_live_phases(items) catch problem { panic("{problem}") }
  Console.print("  in blocks of 256: {phases.with_commas()} phases in {Clock.monotonic() - start}")
}

fn count_live_phases(items: [Item<F64>]) -> Int {
  var plan = lookahead.start_plan(-12.0), phases = 0
  for block in items.chunks(256) {
    for item in block { plan.add(item, Amounts { rise: 0.005, fall: 0.05 }) }
    phases += plan.take_settled().phases.size
  }

  phases + plan.finish().phases.size
}

fn main() {
  time_limiter(10_000)
  time_limiter(1)
}
