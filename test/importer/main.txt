// The program that importer.sh builds. It isn't a .stet file, since its import only works there.
import you/lookahead { Amounts, Item, Phase }

const size = 10_000_000
const last = size - 1

fn under<V: Plain>(ceiling_at: fn(Int) -> V) -> List<Item<V>> {
  List.filled_by(size, at => Item { ceiling: ceiling_at(at) })
}

fn ints() {
  fall = lookahead.highest(under(at => if at == last { 0 } else { size }), _ => 1, _ => 1)
  Console.print(
    "one fall: {fall.phases.size} phases, from {fall.values[0]} for item {fall.causes[0]}"
  )
}

fn floats() {
  rise = lookahead.highest(under(at => if at == 0 { 0.0 } else { 1e9 }), _ => 1.0, _ => 1.0)
  Console.print(
    "one rise: {rise.phases.size} phases, up to {rise.values[last]} for item {rise.causes[last]}"
  )

  hold = lookahead.highest(under(at => if at == last { 0.0 } else { 1.0 }), _ => 0.0, _ => 0.0)
  Console.print("one hold: {hold.phases.size} phases, for item {hold.phases[0].cause}")
}

fn narrow_floats() {
  zigzag = lookahead.highest(under(at => F32(at % 2)), _ => 1.0, _ => 1.0)
  Console.print("zigzag: {zigzag.phases.size} phases")
}

fn floors() {
  items = List.filled(size, Item { ceiling: 0, floor: 1 })
  _ = lookahead.highest(items, _ => 1, _ => 1) catch :unmet_floors(conflicts) {
    Console.print("floors: {conflicts.size} unmet")
    return
  }
}

fn durations() {
  items = [1s, 1m, 1m, 3s].map(ceiling => Item { ceiling })
  profile = lookahead.highest_by(items, (_, wait) => wait * 4, (_, wait) => wait * 2)
  Console.print("waits: {profile.values}")
}

const by_ones = Amounts { rise: 1, fall: 1 }

fn print_phases(phases: [Phase]) {
  for phase in phases {
    Console.print("  {phase.direction.name} {phase.first}-{phase.last} for item {phase.cause}")
  }
}

fn long_run() {
  Console.print("a long run:")
  var plan = lookahead.start_plan(0), count = 0
  for at in 0..10 * size {
    plan.add(Item { ceiling: if at == 0 { 0 } else { 100 } }, by_ones)
    if (at + 1) % 512 == 0 {
      batch = plan.take_settled()
      count += batch.answers.size
      print_phases(batch.phases)
      if plan.waiting() != 100 { panic("{plan.waiting()} items wait after item {at}") }
    }
  }

  rest = plan.finish()
  print_phases(rest.phases)
  Console.print("  {count + rest.answers.size} items")
}

// Nothing settles until the last of these, and then each take has only one item to look at.
fn long_wait() {
  var plan = lookahead.start_plan(0), count = 0
  for at in 0..size { plan.add(Item { ceiling: if at == last { 0 } else { size } }, by_ones) }
  at_once = plan.take_settled().answers.size
  for _ in 0..size {
    plan.add(Item { ceiling: 0 }, by_ones)
    count += plan.take_settled().answers.size
  }

  Console.print("a long wait: {at_once} at once, and then {count} singly")
}

// Only a hundred items wait at each of these changes, however many have gone before.
fn many_changes() {
  var plan = lookahead.start_plan(0), count = 0
  for at in 0..size {
    plan.add(Item { ceiling: 100 }, by_ones)
    if (at + 1) % 10 == 0 {
      plan.lower_ceiling(at, 99)
      count += plan.take_settled().answers.size
    }
  }

  Console.print("many changes: {count} out, and {plan.waiting()} waiting")
}

// The last two changes look back over every item.
fn long_change() {
  var plan = lookahead.start_plan(0)
  for _ in 0..=size { plan.add(Item { ceiling: size }, by_ones) }
  out = plan.take_settled().answers.size
  plan.lower_ceiling(1, size - 1)
  plan.lower_ceiling(last, 0) catch problem { Console.print("a long change: {problem}") }
  plan.lower_ceiling(size, 0)
  Console.print("  {out} out, and then {plan.take_settled().answers.size}")
}

// The ramp up from this change takes in every item.
fn long_ramp() {
  var plan = lookahead.start_plan(0)
  for _ in 0..size { plan.add(Item { ceiling: size }, by_ones) }
  plan.lower_ceiling(0, 0)
  Console.print("a long ramp:")
  print_phases(plan.finish().phases)
}

// A function can't fail with problems of two types, so each of these stops at its own.
fn main() {
  ints() catch problem { panic("{problem}") }
  floats() catch problem { panic("{problem}") }
  narrow_floats() catch problem { panic("{problem}") }
  floors() catch problem { panic("{problem}") }
  durations() catch problem { panic("{problem}") }
  long_run() catch problem { panic("{problem}") }
  long_wait() catch problem { panic("{problem}") }
  many_changes() catch problem { panic("{problem}") }
  long_change() catch problem { panic("{problem}") }
  long_ramp() catch problem { panic("{problem}") }
}
