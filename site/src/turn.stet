// The listener's turn at the bowl. Flour falls for as long as she holds a key.
import ./bowl { Bowl, Recipe }
import ./fading { Age }
import ./family { Cook }

const time_per_gram = 4

// If she walks away, a ghost guides her hand, so that no bowl is ever left unfinished.
const patience = 8000
const guided_patience = 800

// She doesn't begin to fade until her bowl is full, however long she takes over it.
const oldest_age = 1200

pub type Turn {
  pub readonly generation: Int,
  pub readonly bowl: Bowl = Bowl(),
  pub readonly is_pouring: Bool = true,
  pub readonly is_guided: Bool = false,
  pub readonly age: Age = 0,
  // This is the time since the flour last started or stopped.
  elapsed: Int = 0,
}
  claim @elapsed >= 0 and @age <= oldest_age
  claim if @is_pouring { @bowl.handfuls_left() > 1 }

// A turn begins with its first handful falling.
pub fn Turn.new(generation: Int) -> Turn { Turn { generation } }

// The grams that have fallen so far, of the handful that she's pouring.
pub fn Turn.falling(self) -> Int { min(@elapsed / time_per_gram, @bowl.room()) }

pub fn Turn.begun(self) -> Int {
  @bowl.handfuls.size + (if @is_pouring { 1 } else { 0 })
}

// She's a cook like the others once her bowl is full.
pub fn Turn.cook(self) -> Cook? {
  Cook { generation: @generation, recipe: try Recipe.of(@bowl), age: @age, who: :you }
}

pub fn Turn.press(edit self) {
  @is_guided = false
  @start_handful()
}

pub fn Turn.release(edit self) {
  if @is_pouring and not @is_guided { @finish_handful() }
}

pub fn Turn.tick(edit self) {
  if @age < oldest_age { @age = fading.older(@age) }
  if @bowl.is_full() { return }

  @elapsed += 1
  if @is_pouring {
    if @falling() >= @enough() { @finish_handful() }
  } else if @elapsed >= (if @is_guided { guided_patience } else { patience }) {
    @is_guided = true
    @start_handful()
  }
}

// The weight at which the flour stops by itself.
fn Turn.enough(self) -> Int {
  if @is_guided {
    (bowl.full_weight - @bowl.weight()) / @bowl.handfuls_left()
  } else {
    @bowl.room()
  }
}

fn Turn.start_handful(edit self) {
  if @is_pouring or @bowl.is_full() { return }
  @elapsed = 0
  if @bowl.handfuls_left() == 1 { @bowl.add(@bowl.room()) } else { @is_pouring = true }
}

fn Turn.finish_handful(edit self) {
  @bowl.add(@falling())
  @is_pouring = false
  @elapsed = 0
}
