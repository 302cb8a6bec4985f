// The cooks who can still be heard.
import ./bowl { Recipe }
import ./fading { Age }

const names: List<Text> = [
  "Agnes", "Ottilie", "Maud", "Ilse", "Rosa", "Edith", "Noor", "Thea", "Zofia", "Wren", "Alma",
  "Imogen", "Sunniva", "Lucia", "Hedda", "Yara", "Cora", "Mirela", "Tove", "Esme", "Anouk",
  "Bronagh", "Junia", "Keziah", "Delphine", "Freya", "Petra", "Orla", "Vesna",
]

pub type Who = relative | you | friend

pub data Cook { generation: Int, recipe: Recipe, age: Age = 0, who: Who = :relative }

pub fn Cook.name(self) -> Text {
  match @who {
    :relative => names[(@generation - 1).floor_mod(names.size)]
    :you => "You"
    :friend => "A friend"
  }
}

pub fn Cook.is_heard(self) -> Bool { fading.loudness(@age) > 0 }

// The youngest cook comes first.
pub type Family { pub readonly cooks: List<Cook> }
  claim not @cooks.is_empty()
  claim every cook in @cooks { cook.generation >= 1 }
  claim every elder in 0..@cooks.size {
    every younger in 0..elder { @cooks[younger].generation > @cooks[elder].generation }
  }
  // Every generation sings different measures, unless the listener chooses to copy someone's.
  claim every elder in 0..@cooks.size {
    every younger in 0..elder {
      @cooks[younger].who == :you or @cooks[younger].recipe != @cooks[elder].recipe
    }
  }

pub fn Family.new(founder: Cook) -> Family {
  proved require founder.generation >= 1

  Family { cooks: [founder] }
}

pub fn Family.youngest(self) -> Cook { @cooks[0] }

// The cook is here, older by `elapsed` milliseconds, unless that has made her silent.
pub spec fn Family.keeps(self, cook: Cook, elapsed: Int) -> Bool {
  require elapsed >= 0

  age = min(cook.age + elapsed, fading.lifetime)
  fading.loudness(age) == 0 or @cooks.has(Cook { ..cook, age })
}

// Everyone is a millisecond older, only the silent have gone, and anyone else is a newcomer.
pub spec fn Family.is_a_moment_after(self, earlier: Family) -> Bool {
  (every cook in earlier.cooks { @keeps(cook, 1) }) and every cook in @cooks {
    cook.generation > earlier.cooks[0].generation
      or any was in earlier.cooks { cook == Cook { ..was, age: fading.older(was.age) } }
  }
}

pub fn Family.grow_older(edit self) {
  claim @cooks == (old @cooks).map(cook => Cook { ..cook, age: fading.older(cook.age) })

  for edit cook in @cooks { cook.age = fading.older(cook.age) }
}

// Only those who have already faded to silence make way for a newcomer.
pub fn Family.welcome(edit self, newcomer: Cook) {
  proved require newcomer.generation > @cooks[0].generation
  proved require newcomer.who == :you or every cook in @cooks { cook.recipe != newcomer.recipe }

  claim @cooks == [newcomer] + (old @cooks).filter(cook => cook.is_heard())
  claim @cooks[0] == newcomer
  claim every cook in old @cooks {
    if fading.loudness(cook.age) > 0 { @cooks.has(cook) }
  }

  @cooks.retain(cook => cook.is_heard())
  @cooks.insert(0, newcomer)
}
