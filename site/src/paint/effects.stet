// Things that move only to be seen: flecks that trace the current, and ripples where things happen.
import browser
import ../sea/event { Event }
import ../sea/geometry { Vector, at, mix, scatter }
import ../sea/night { Night }
import ./camera { Camera }
import ./drawing { Color, Pen, add_circle, add_line, glow, rgb, stroke }
import ./guides { easy_color, strained_color }
import ./mantas { marking_color }
import ./morsels { morsel_color }

const fleck_count = 260
const fleck_seconds = 3.0
const ripple_seconds = 0.6

data Fleck { position: Vector = Vector {}, velocity: Vector = Vector {}, age: F64 }
data Ripple { center: Vector, radius: F64, color: Color, age: F64 = 0.0 }

pub type Effects {
  flecks: List<Fleck> = [],
  flecks_made: Int = 0,
  ripples: List<Ripple> = [],
  // The disc lights up with each swallow, and then fades.
  gulp: F64 = 0.0,
}

pub fn Effects.new() -> Effects { Effects {} }

pub fn Effects.show(edit self, event: Event) {
  match event {
    :gripped(center, _) => @ripples.push(Ripple { center, radius: 34.0, color: easy_color })
    :torn(center) => @ripples.push(Ripple { center, radius: 70.0, color: strained_color })
    :slipped(center) => @ripples.push(Ripple { center, radius: 46.0, color: marking_color })
    :shrugged(center) => @ripples.push(Ripple { center, radius: 150.0, color: marking_color })
    :snared(center, _) => @ripples.push(Ripple { center, radius: 16.0, color: morsel_color })
    :swallowed => @gulp = min(@gulp + 0.5, 1.0)
  }
}

pub fn Effects.advance(edit self, night: Night, camera: Camera, seconds: F64) {
  @gulp *= (-4.0 * seconds).exp()
  for edit ripple in @ripples { ripple.age += seconds }
  @ripples.retain(ripple => ripple.age < ripple_seconds)

  // The first flecks are of every age, so that they don't all fade together.
  is_first = @flecks.is_empty()
  @flecks.retain(fleck => fleck.age < fleck_seconds)
  while @flecks.size < fleck_count { @add_fleck(camera, is_first) }
  for edit fleck in @flecks {
    fleck.velocity = night.reef.flow(fleck.position, night.seconds())
    fleck.position += fleck.velocity * seconds
    fleck.age += seconds
  }
}

fn Effects.add_fleck(edit self, camera: Camera, is_aged: Bool) {
  @flecks_made += 1
  across = mix(-0.25, 1.05, scatter(@flecks_made, 1.0))
  pixel = at(camera.size.x * across, camera.size.y * scatter(@flecks_made, 2.0))
  age = fleck_seconds * scatter(@flecks_made, 3.0) * (if is_aged { 1.0 } else { 0.1 })
  @flecks.push(Fleck { position: camera.to_sea(pixel), age })
}

// A fleck is a streak as long as the water is quick, which grows and then shrinks away.
pub fn Effects.paint_flecks(self, pen: Pen) {
  pen.begin_path()
  for fleck in @flecks {
    life = fleck.age / fleck_seconds
    length = 4.0 * life * (1.0 - life) * min(fleck.velocity.length(), 450.0) / 2200.0
    if fleck.position.y > 20.0 {
      add_line(pen, fleck.position, fleck.position - fleck.velocity * length)
    }
  }

  stroke(pen, rgb(170, 215, 255).css(opacity: 0.2), 1.3)
}

pub fn Effects.paint_ripples(self, pen: Pen, mouth: Vector) {
  if @gulp > 0.02 { glow(pen, mouth, 42.0, morsel_color, 0.8 * @gulp) }
  for ripple in @ripples {
    life = ripple.age / ripple_seconds
    pen.begin_path()
    add_circle(pen, ripple.center, ripple.radius * life.sqrt())
    stroke(pen, ripple.color.css(opacity: 0.8 * (1.0 - life)), 2.0)
  }
}
