// A full window has hundreds of arches, which are slow to paint and hardly move. So this keeps a
// picture of them, and paints it again only once a ring has moved enough to show.
import browser
import ../bowl
import ./glass
import ./rings { Ring }
import ./shapes { Pen, size }

const unseen_movement = 0.3

pub type Glazing { picture: Pen, pictured: List<Ring> = [] }

pub fn Glazing.new(picture: Pen) -> Glazing { Glazing { picture } }

pub fn Glazing.paint(edit self, pen: Pen, all_rings: [Ring]) {
  @update(all_rings.filter(is_whole), pen.canvas.width)
  pen.draw_image(@picture.canvas, -size / 2.0, -size / 2.0, size, size)

  // The listener's ring changes in every frame while she pours.
  for ring in all_rings {
    if not is_whole(ring) { glass.paint_ring(pen, ring) }
  }
}

fn Glazing.update(edit self, whole_rings: [Ring], pixels: Int) {
  was_resized = shapes.resize(@picture, pixels)
  if not was_resized and look_alike(whole_rings, @pictured) { return }
  shapes.clear(@picture)
  for ring in whole_rings { glass.paint_ring(@picture, ring) }
  @pictured = whole_rings
}

fn is_whole(ring: Ring) -> Bool { ring.voice.handfuls.size == bowl.handful_count }

fn look_alike(now: [Ring], before: [Ring]) -> Bool {
  if now.size != before.size { return false }
  for i, ring in now {
    if ring.voice.generation != before[i].voice.generation { return false }
    if ring.voice.handfuls != before[i].voice.handfuls { return false }
    if not ring.outer.is_near(before[i].outer, unseen_movement) { return false }
  }

  true
}
