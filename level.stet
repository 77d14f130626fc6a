// The numbers that a fixed amount can be added to, whatever its size. That lets a caller pass the
// largest Int, or infinity, to mean that there's no limit.

pub trait Level: Number + Plain {
  // Adds an amount that's zero or more.
  plus(self, amount: Self) -> Self uses nothing
}

// An amount is zero or more, and so isn't NaN. It has to be checked by itself, since a negative one
// can vanish in a sum by rounding.
pub fn is_amount<V: Level>(amount: V) -> Bool { amount >= 0 }

// No ceiling is above the largest Int, so a sum that stops there rules out nothing. As an amount it
// means no limit, so it gets there even from a negative value.
Int is Level {
  fn plus(self, amount: Int) -> Int {
    claim if 0 <= amount < Int.max_value() { result == min(self + amount, Int.max_value()) }
    claim if amount == Int.max_value() { result == Int.max_value() }

    if amount == Int.max_value() { amount } else { @saturating_add(amount) }
  }
}

// Silence is minus infinity in decibels, and adding infinity to that would give NaN.
F64 is Level {
  fn plus(self, amount: F64) -> F64 {
    claim if not (self + amount).is_nan() { result == self + amount }
    claim if amount == F64.infinity() { result == F64.infinity() }

    if amount == F64.infinity() { amount } else { self + amount }
  }
}

F32 is Level {
  fn plus(self, amount: F32) -> F32 {
    claim if not (self + amount).is_nan() { result == self + amount }
    claim if amount == F32.infinity() { result == F32.infinity() }

    if amount == F32.infinity() { amount } else { self + amount }
  }
}
