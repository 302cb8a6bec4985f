// The listener's turn at the bowl. Flour falls for as long as she holds a key.
import ./bowl { Bowl, Recipe }
import ./fading { Age }
import ./family { Cook }

const time_per_gram = 4

// If she walks away, an old hand closes over hers, so that no bowl is ever left unfinished. It
// waits patiently before its first handful, and only rests before each of the others.
const patience = 8000
const old_hand_rest = 800

// Once her ring has grown, she fades no further until her turn is over, however long she takes.
const oldest_age = 1200

pub type Turn {
  pub readonly generation: Int,
  pub readonly bowl: Bowl = Bowl(),
  pub readonly is_pouring: Bool = true,
  pub readonly has_old_hand: Bool = false,
  pub readonly age: Age = 0,
  // This is the time since the flour last started or stopped, or was tuned.
  elapsed: Int = 0,
}
  claim @elapsed >= 0 and @age <= oldest_age
  claim if @is_pouring { @bowl.handfuls_left() > 1 }

// A turn begins with its first handful falling.
pub fn Turn.new(generation: Int) -> Turn {
  claim result.bowl.handfuls.is_empty() and result.is_pouring and result.falling() == 0
  claim result.generation == generation and result.age == 0 and not result.has_old_hand

  Turn { generation }
}

// The grams that have fallen so far, of the handful that she's pouring.
pub fn Turn.falling(self) -> Int { min(@elapsed / time_per_gram, @bowl.room()) }

pub fn Turn.begun(self) -> Int {
  @bowl.handfuls.size + (if @is_pouring { 1 } else { 0 })
}

// It's the same turn, and every handful that she had poured is still in her bowl.
pub spec fn Turn.keeps(self, earlier: Turn) -> Bool {
  @generation == earlier.generation and @bowl.begins_with(earlier.bowl)
}

// She's a cook like the others once her bowl is full.
pub fn Turn.cook(self) -> Cook? {
  Cook { generation: @generation, recipe: try Recipe.of(@bowl), age: @age, who: :you }
}

pub fn Turn.press(edit self) {
  // A press leaves her handfuls as they are, and only adds one if it's the seventh.
  claim if old @bowl.handfuls.size == 6 {
    @bowl.handfuls == old @bowl.handfuls + [1200 - old @bowl.weight()]
  } else {
    @bowl == old @bowl
  }

  // Flour starts to fall, or goes on falling, from her own hand.
  claim @is_pouring == (@bowl.handfuls.size < 6) and not @has_old_hand
  claim if @is_pouring {
    @falling() == if old @is_pouring { old @falling() } else { 0 }
  }

  @has_old_hand = false
  @start_handful()
}

pub fn Turn.release(edit self) {
  // Letting go keeps her handfuls, and adds what has fallen, or a pinch if that's more.
  claim if old @is_pouring and not old @has_old_hand {
    @bowl.handfuls == old @bowl.handfuls + [max(old @falling(), 30)] and not @is_pouring
  } else {
    self == old self
  }

  if @is_pouring and not @has_old_hand { @finish_handful() }
}

// She has poured a handful herself, and neither she nor the old hand has begun another.
pub spec fn Turn.is_resting(self) -> Bool {
  1 <= @bowl.handfuls.size <= 6 and not @is_pouring and not @has_old_hand
}

// Whether tuning by that much would change anything.
pub fn Turn.can_tune(self, grams: Int) -> Bool {
  not @is_pouring and not @has_old_hand and @bowl.leeway(grams) != 0
}

pub fn Turn.tune(edit self, grams: Int) {
  claim if (old self).is_resting() {
    @bowl.is_tuned_from(old @bowl, grams)
  } else {
    self == old self
  }

  // A change starts her eight seconds afresh, and does nothing else.
  claim (@bowl != old @bowl) == (old self).can_tune(grams)
  claim self
    == if @bowl == old @bowl { old self } else { Turn { ..old self, bowl: @bowl, elapsed: 0 } }

  if not @can_tune(grams) { return }
  @bowl.tune(grams)
  @elapsed = 0
}

pub fn Turn.tick(edit self) {
  claim @keeps(old self)

  // Left alone, every bowl is finished.
  claim @bowl.is_full() or @time_to_fill() < (old self).time_to_fill()

  if @age < oldest_age { @age = fading.older(@age) }
  if @bowl.is_full() { return }

  @elapsed += 1
  if @is_pouring {
    if @falling() >= @enough() { @finish_handful() }
  } else if @elapsed >= (if @has_old_hand { old_hand_rest } else { patience }) {
    @has_old_hand = true
    @start_handful()
  }
}

// If she does nothing more, her bowl is full within this many milliseconds.
pub spec fn Turn.time_to_fill(self) -> Int {
  claim @bowl.is_full() or 0 < result <= 18_000

  // Each handful may stop partway through a gram.
  pouring = time_per_gram * (bowl.full_weight - @bowl.weight() + @bowl.handfuls_left())
  resting = old_hand_rest * (bowl.handful_count - @begun())
  before_help = if @has_old_hand { 0 } else { patience - old_hand_rest }
  longest_step = if @is_pouring {
    time_per_gram * @bowl.room()
  } else {
    before_help + old_hand_rest
  }

  pouring + resting + before_help - min(@elapsed, longest_step - 1)
}

// The weight at which the flour stops by itself.
fn Turn.enough(self) -> Int {
  if @has_old_hand {
    (bowl.full_weight - @bowl.weight()) / @bowl.handfuls_left()
  } else {
    @bowl.room()
  }
}

fn Turn.start_handful(edit self) {
  if @is_pouring or @bowl.is_full() { return }
  @elapsed = 0
  if @bowl.handfuls_left() == 1 { @bowl.add(@bowl.room()) } else { @is_pouring = true }
}

fn Turn.finish_handful(edit self) {
  @bowl.add(@falling())
  @is_pouring = false
  @elapsed = 0
}
