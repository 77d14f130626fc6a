// The small courses that generated tests run through a plan.
import lookahead { Batch, Item }
import random

// There are only six values, so ties are common.
pub type Value = Int where 0 <= it <= 5
pub type Move = Int where 0 <= it <= 3

// How far the value may move across a gap, for each value at the gap's lower end.
pub data Gap { rise: [Move; 6], fall: [Move; 6] }

// A new ceiling for the item that's this far back from the last one added.
pub data Change { back: Move, ceiling: Value }

// An item and the gap before it, the changes that follow its add, and whether a take follows those.
pub data Stage { ceiling: Value, floor: Value?, gap: Gap, changes: List<Change>, is_taken: Bool }
pub type Course = List<Stage> where it.size <= 12

pub fn Stage.item(self) -> Item<Int> { Item { ceiling: @ceiling, floor: @floor.map(Int) } }

// Few courses have no changes by chance, so tests try each one without them too.
pub fn without_changes(course: [Stage]) -> List<Stage> {
  course.map(stage => Stage { ..stage, changes: [] })
}

fn draw_moves(draw: fn() -> Move) -> [Move; 6] { [draw(), draw(), draw(), draw(), draw(), draw()] }

// Mostly high ceilings and small moves, so that items wait and phases run on.
pub fn draw_course(seed: u32, size: Int) -> List<Stage> {
  var rng = random.new(seed)
  List.filled_by(size, _ => Stage {
    ceiling: if rng.below(4) == 0 { rng.below(6) } else { 4 + rng.below(2) },
    floor: if rng.below(3) == 0 { rng.below(6) } else { none },
    gap: Gap {
      rise: draw_moves(() => rng.below(2)),
      fall: draw_moves(() => rng.below(4) * rng.below(2)),
    },
    changes: List.filled_by(rng.below(3), _ => Change {
      back: rng.below(4),
      ceiling: rng.below(6),
    }),
    is_taken: rng.below(3) > 0,
  })
}

pub fn collect<V: Plain>(edit all: Batch<V>, batch: Batch<V>) {
  all.answers.extend(batch.answers)
  all.phases.extend(batch.phases)
}
