// How a voice dies away. Times here, and in all of the rules, are in milliseconds.

pub const lifetime = 140_000

// How long a cook has been singing.
pub type Age = Int where 0 <= it <= lifetime

// Some or all of anything, in millionths.
pub type Share = Int where 0 <= it <= whole

pub const whole = 1_000_000

// The loudness of a full voice.
const full_loudness = whole

pub fn fraction(share: Share) -> F64 { F64(share) / F64(whole) }

// A cook's usual loudness. The curve flattens as it nears silence, so the end of a voice is the
// hardest part to notice.
pub fn loudness(age: Age) -> Int {
  claim 0 <= result <= full_loudness
  claim if age == 0 { result == full_loudness }
  claim if age == lifetime { result == 0 }

  // A voice is at a hundredth of its strength, or less, for all of its last fourteen seconds.
  claim if age >= lifetime - 14_000 { result <= full_loudness / 100 }

  left = lifetime - age
  left * left / (lifetime * lifetime / full_loudness)
}

// A voice's age a millisecond later.
pub fn older(age: Age) -> Age {
  claim is_gradual(age, result)
  claim result > age or age == lifetime

  min(age + 1, lifetime)
}

// Fifteen millionths in a millisecond is 1.5% of a full voice in a second.
pub spec fn is_gradual(before: Age, after: Age) -> Bool {
  0 <= loudness(before) - loudness(after) <= 15
}

expect loudness(70_000) == 250_000

// From here on `loudness` rounds to zero, and she may be dropped.
const silent_age = 139_861

// A cook who's singled out is a full voice for half of her life, and then falls evenly. Her last
// three seconds are a shade steeper, so that she's silent as soon as she would have been.
pub fn chosen_loudness(age: Age) -> Share {
  claim if age <= 70_000 { result == 1_000_000 }
  claim if 70_000 <= age <= 137_000 { result == 1_000_000 * (140_000 - age) / 70_000 }
  claim (result == 0) == (loudness(age) == 0)

  even = min((lifetime - age) * full_loudness / (lifetime / 2), full_loudness)
  min(even, 15 * max(silent_age - age, 0))
}

// How much of their usual strength the others have, beside a chosen cook of this age.
pub fn share_beside(age: Age) -> Share {
  claim if age <= 126_000 { result == 100_000 }
  claim if age >= 126_000 { (14 * result - 1_400_000 - 900 * (age - 126_000)).abs() < 14 }

  tenth = whole / 10
  whole - (whole - tenth) * min(lifetime - age, 14_000) / 14_000
}
