import ../gathering { after_tapping_out }
import ../listening { Listening }
import ../round { Round }

test "the rings lie edge to edge, and fill the window from its hub" {
  var round = Round(1)
  round.advance(each(0, 14_500, 60_000, 200_000))
  rings = rings_of(Listening().parts(round))
  expect 300.0 < rings[0].outer <= widest_radius + 1e-9
  for i in 1..rings.size { expect rings[i].outer == rings[i - 1].inner }
  expect rings[rings.size - 1].inner.is_near(hub_radius, 1e-9)
}

test "no ring jumps as one cook arrives and another leaves" {
  var round = Round(1)
  round.advance(139_999)
  before = rings_of(Listening().parts(round))
  round.tick()
  after = rings_of(Listening().parts(round))
  expect before[9].voice.generation == 1 and after[9].voice.generation == 2
  for i in 0..9 { expect after[i + 1].inner.is_near(before[i].inner, 0.1) }
}

test "the pane that's sounding is brightest, until the unison lights them all" {
  var round = Round(1)
  round.advance(4000)
  second = round.voices()[0]
  expect light(second.panes()[0], second, round.time).is_near(afterglow, 1e-9)
  expect light(second.panes()[1], second, round.time) == 1.0

  round.advance(8000)
  last = round.voices()[0]
  expect last.panes().all(pane => light(pane, last, round.time) == 1.0)
}

test "a chosen cook's ring can be read while she's heard, and no ring jumps as it goes" {
  var round = Round(1), listening = Listening()
  round.advance(120_000)
  listening.choose(1, round)
  listening.settle()
  for _ in 0..199 {
    before = rings_of(listening.parts(round))
    round.advance(100)
    parts = listening.parts(round)
    (was, ring) = (before[before.size - 1], rings_of(parts)[parts.size - 1])
    expect ring.voice.generation == 1 and ring.outer.is_near(was.outer, 1.0)
    if parts[parts.size - 1].heard_loudness() > 0.05 { expect ring.outer - ring.inner > 18.0 }
  }
}

test "a chosen cook's ring can be read in the largest crowd" {
  round = after_tapping_out(Round(1), 14)
  var listening = Listening()
  place = each(1, 12, 24)
  listening.choose(round.family.cooks[place].generation, round)
  listening.settle()
  rings = rings_of(listening.parts(round))
  expect rings.size > 25 and rings[place].outer - rings[place].inner > 20.0
}

test "no ring jumps as the original's grows in and out, even if you change your mind" {
  var round = Round(1), listening = Listening()
  round.advance(each(0, 60_000, 200_000))
  for milliseconds in [600, 200, 100, 600] {
    var before = rings_of(listening.parts(round))
    listening.switch_original()
    for _ in 0..milliseconds {
      listening.pass(1)
      after = rings_of(listening.parts(round))
      for i in 0..round.voices().size { expect after[i].inner.is_near(before[i].inner, 0.5) }
      before = after
    }
  }

  expect listening.parts(round).size == round.voices().size
}
