// A voice as the listener has chosen to hear it. The sound and the window are both made from these.
import ./fading { Share }
import ./voice { Voice }

// `strength` is a share of a full voice. `prominence` is how far she has been singled out, which is
// all or nothing except during a change.
pub data Part { voice: Voice, strength: Share, prominence: Share = 0 }

pub fn Part.usual(voice: Voice) -> Part { Part { voice, strength: fading.loudness(voice.age) } }

// Her strength, from 0 to 1. Singling out a cook makes this differ from her voice's usual loudness.
pub fn Part.heard_loudness(self) -> F64 {
  claim (1e6 * result - F64(@strength)).abs() <= 1e-6
  claim if @strength == 0 { result == 0.0 }

  fading.fraction(@strength)
}
