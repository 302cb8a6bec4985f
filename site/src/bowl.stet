// A bowl of flour, filled a handful at a time. Weights are whole grams, and a gram raises a voice
// by one cent, so a full bowl is exactly an octave.

pub const full_weight = 1200
pub const handful_count = 7

// Anything lighter would be too narrow to see as a pane, and too small to hear as a step.
pub const pinch = 30

pub type Bowl { pub readonly handfuls: List<Int> }
  claim @handfuls.size <= 7
  claim every grams in @handfuls { pinch <= grams <= 1200 }
  // There's always room for the handfuls that are still to come.
  claim 0 <= @handfuls.sum() <= 1200 - (7 - @handfuls.size) * pinch
  claim every count in 0..=@handfuls.size {
    0 <= @handfuls[..count].sum() <= 1200 - (7 - count) * pinch
  }
  // Every bowl ends with exactly the same amount of flour.
  claim if @handfuls.size == 7 { @handfuls.sum() == 1200 }

pub type Recipe = Bowl where it.is_full()

pub fn Bowl.new() -> Bowl { Bowl { handfuls: [] } }

pub fn Bowl.is_full(self) -> Bool { @handfuls.size == handful_count }

pub fn Bowl.weight(self) -> Int { @handfuls.sum() }

pub fn Bowl.handfuls_left(self) -> Int { handful_count - @handfuls.size }

// The heaviest that the next handful can be, if each later one is to get a pinch.
pub fn Bowl.room(self) -> Int { full_weight - @weight() - (@handfuls_left() - 1) * pinch }

// Adds the nearest handful to `wanted` that fits. The last one is judged by feel instead, and makes
// up whatever is missing.
pub fn Bowl.add(edit self, wanted: Int) {
  require not @is_full()

  claim @handfuls == old @handfuls + [@weight() - old @weight()]
  claim if not @is_full() and pinch <= wanted <= old @room() { @weight() == old @weight() + wanted }

  @handfuls.push(if @handfuls_left() == 1 { @room() } else { wanted.clamp(pinch, @room()) })
}

// As much of a change to the latest handful as fits. The seventh has no leeway, since it makes up
// whatever is missing.
pub fn Bowl.leeway(self, grams: Int) -> Int {
  if @is_full() { return 0 }
  latest = @handfuls.last() else return 0
  grams.clamp(pinch - latest, @room() - pinch)
}

// Adds to the latest handful, or takes from it if `grams` is negative.
pub fn Bowl.tune(edit self, grams: Int) {
  require @leeway(grams) != 0

  claim @is_tuned_from(old self, grams)

  change = @leeway(grams)
  @handfuls[@handfuls.size - 1] += change
}

// Only the latest handful differs. It has gained `grams`, unless it stopped at a pinch, or in time
// to leave one for each that's still to come.
pub spec fn Bowl.is_tuned_from(self, earlier: Bowl, grams: Int) -> Bool {
  count = earlier.handfuls.size
  if count == 0 { return self == earlier }
  kept = earlier.handfuls[..count - 1]
  heaviest = 1200 - kept.sum() - 30 * (7 - count)
  @handfuls == kept + [max(30, min(earlier.handfuls[count - 1] + grams, heaviest))]
}

// The recipe of a cook who aims for these six weights, and judges the seventh by feel.
pub fn recipe_of(measures: [Int]) -> Recipe {
  require measures.size == handful_count - 1

  var bowl = Bowl()
  for grams in measures { bowl.add(grams) }
  bowl.add(bowl.room())
  bowl
}

// The flour in the bowl after `count` handfuls, which is also the note that the cook sings then.
pub fn Bowl.level_after(self, count: Int) -> Int {
  require 0 <= count <= @handfuls.size

  @handfuls[..count].sum()
}

// It has all of the earlier bowl's handfuls, in the same order, and perhaps some more.
pub spec fn Bowl.begins_with(self, earlier: Bowl) -> Bool {
  count = earlier.handfuls.size
  count <= @handfuls.size and @handfuls[..count] == earlier.handfuls
}
