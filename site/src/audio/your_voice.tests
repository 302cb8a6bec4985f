// How your own voice sounds, as you pour and as you tune.
import ./choir { TestChoir, choir_at }
import ./measures { Channel, peak, pitch, roughness, shiver, strength, tapered }

// You have poured this much, and Agnes has reached her first note, of 204 cents.
fn choir_beside_agnes(grams: Int) -> TestChoir {
  var choir = choir_at(0)
  choir.pour(grams)
  choir.sing_on(2000)
  choir
}

test "each handful that you pour is heard at its own weight, beside Agnes's" {
  var choir = choir_at(0)
  for (grams, yours, hers) in [(500, 500, 204), (100, 600, 316), (300, 900, 498)] {
    choir.pour(grams)
    choir.sing_on(1200)
    samples = choir.record(1000, :mono)
    expect strength(samples, yours).is_near(0.128, 0.003)
    expect strength(samples, hers) > 0.1
  }
}

test "tuning to Agnes's note stops the shiver, and neither of you cancels the other" {
  var choir = choir_beside_agnes(200)
  expect shiver(choir.record(2000, :mono)) > 0.5
  choir.sing_on(each(0, 360, 720, 1080))
  for _ in 0..4 { choir.tune(1) }
  choir.sing_on(304)
  expect shiver(choir.record(2000, :mono)) < 0.03
  samples = choir.record(1000, :mono)
  expect pitch(samples).is_near(204.0, 0.05) and strength(samples, 204) > 0.23
}

test "your voice follows a change at once, and Agnes's stays" {
  grams = each(-10, -1, 1, 10)
  var choir = choir_beside_agnes(900)
  choir.tune(grams)
  samples = tapered(choir.record(160, :mono))
  for note in [900 + grams, 204] {
    expect strength(samples, note) > max(strength(samples, note - 1), strength(samples, note + 1))
  }
}

test "tuning makes no click, even with a key held down across Agnes's note" {
  channel = each(Channel.left, Channel.right)
  grams = each(-10, -1, 1, 10)
  var choir = choir_beside_agnes(204 - 6 * grams)
  var samples = choir.record(8, channel)
  for _ in 0..12 {
    choir.tune(grams)
    samples.extend(choir.record(32, channel))
  }

  // Two voices are at their roughest when they're in step, on the highest of those notes.
  var left_alone = choir_beside_agnes(204 + 6 * grams.abs())
  expect roughness(samples) <= 1.1 * roughness(left_alone.record(2000, channel))
}

test "a note that you tune in a pause is silent until the choir takes it up" {
  var choir = choir_beside_agnes(900)
  var page = copy choir.round()
  choir.follow(page, false)
  choir.sing_on(400)
  page.tune(-2)
  choir.follow(page, false)
  expect peak(choir.record(400, :mono)) < 0.0001
  choir.follow(page, true)
  samples = tapered(choir.record(1000, :mono))
  expect strength(samples, 898) > max(strength(samples, 897), strength(samples, 899))
}
