// How a voice dies away. Times here, and in all of the rules, are in milliseconds.

pub const lifetime = 140_000
pub const full_loudness = 1_000_000

// How long a cook has been singing.
pub type Age = Int where 0 <= it <= lifetime

// The curve flattens as it nears silence, so the end of a voice is the hardest part to notice.
pub fn loudness(age: Age) -> Int {
  claim 0 <= result <= full_loudness
  claim if age == 0 { result == full_loudness }
  claim if age == lifetime { result == 0 }

  // A voice is at a hundredth of its strength, or less, for all of its last fourteen seconds.
  claim if age >= lifetime - 14_000 { result <= full_loudness / 100 }

  left = lifetime - age
  left * left / (lifetime * lifetime / full_loudness)
}

// A voice's age a millisecond later.
pub fn older(age: Age) -> Age {
  claim is_gradual(age, result)
  claim result > age or age == lifetime

  min(age + 1, lifetime)
}

// Fifteen millionths in a millisecond is 1.5% of a full voice in a second.
pub spec fn is_gradual(before: Age, after: Age) -> Bool {
  0 <= loudness(before) - loudness(after) <= 15
}

expect loudness(70_000) == 250_000
