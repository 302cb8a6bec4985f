// The timing of one bowl. The cooks hum the low note, pour six handfuls on the beat, pour the last
// one together, let it ring, and take a breath.
import ./bowl { handful_count }

const breath_in = 500
const opening = 1300
const beat = 1500
const last_pour = 400
const ringing = 2500
const breath_out = 800

pub const last_start = opening + (handful_count - 1) * beat
pub const landing = last_start + last_pour
pub const length = landing + ringing + breath_out

// Each cook comes in a little after the one who's next younger, as in a round.
const echo = 45
const longest_echo = 360

const time_per_gram = 3
const longest_pour = 620

pub type Time = Int where 0 <= it < length

// How many handfuls have been begun.
pub fn begun(time: Time) -> Int {
  if time < opening { 0 } else { min(1 + (time - opening) / beat, handful_count) }
}

// When a handful is begun, counting them from 1.
pub fn start_of(handful: Int) -> Int { opening + (handful - 1) * beat }

// Whether everyone is sure to have reached her note, so that the rest of the beat can be skipped.
pub fn is_settled(time: Time) -> Bool {
  if time < opening { return time >= breath_in }
  time >= start_of(begun(time)) + longest_echo + longest_pour
}

// How much has fallen of the latest handful, which weighs `grams`. The youngest cook's place is 0.
pub fn fallen(grams: Int, place: Size, time: Time) -> Int {
  require 0 < grams <= bowl.full_weight

  claim 0 <= result <= grams
  claim if time >= landing { result == grams }

  if time >= last_start { return share(grams, time - last_start, last_pour) }
  delay = min(place * echo, longest_echo)
  share(grams, time - start_of(begun(time)) - delay, min(grams * time_per_gram, longest_pour))
}

fn share(grams: Int, elapsed: Int, duration: Int) -> Int {
  if elapsed >= duration { grams } else { grams * max(elapsed, 0) / duration }
}

// How fully the choir is singing, from 0 to 1. It's silent between one bowl and the next.
pub fn breath(time: Time) -> F64 { min(ease(time, breath_in), ease(length - time, breath_out)) }

// How far the voices have melted into one, from 0 to 1.
pub fn unison(time: Time) -> F64 { ease(time - landing, 220) }

// Rises smoothly from 0 to 1 over `duration`.
pub fn ease(elapsed: Int, duration: Int) -> F64 {
  x = (F64(elapsed) / F64(duration)).clamp(0.0, 1.0)
  x * x * (3.0 - 2.0 * x)
}
