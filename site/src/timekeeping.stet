// The page and the sound each have a clock, and either may stop while the other runs.

// The page reads its clock every second, unless it's held up or the device is asleep.
const longest_usual_gap = 2000

// How far to move the round on, given how many milliseconds each clock has counted.
pub fn time_to_make_up(on_page: Int, in_sound: Int) -> Int {
  // The round never leaps ahead of what was heard, which would cut old voices off.
  claim result <= max(in_sound, 2000)

  // Nor does it lose time that was heard in a gap, however long, which would send the choir back.
  claim if on_page > 2000 { result >= in_sound }
  claim result >= min(on_page, in_sound)

  // From moment to moment it keeps the page's time, since there may be no sound.
  claim if on_page <= 2000 { result == on_page }

  if on_page <= longest_usual_gap { on_page } else { in_sound }
}
