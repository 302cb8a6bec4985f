// How a test gathers a crowd. Each bowl that you tap out brings two voices, yours and a
// granddaughter's, and takes less time than any other.
import ./round { Round }

// This fills your bowl at once, with six pinches and the rest.
pub fn tap_seven_times(edit round: Round) {
  for _ in 0..7 {
    round.press()
    round.release()
  }
}

pub fn after_tapping_out(take round: Round, bowls: Int) -> Round {
  for _ in 0..bowls {
    tap_seven_times(edit round)
    while round.turn is not none { round.tick() }
  }

  round
}
