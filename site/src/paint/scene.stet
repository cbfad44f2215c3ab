// Paints one frame of a night, from the back to the front.
import browser
import ../sea/aim { Aim }
import ../sea/night { Night }
import ../sea/pose { Stance }
import ../sea/reef { eddy_radius }
import ./camera { Camera }
import ./chart
import ./creature
import ./drawing { Pen }
import ./effects { Effects }
import ./guides
import ./mantas
import ./morsels
import ./scenery
import ./water

// A frame can fall between two ticks. Things are drawn as they'll be `ahead` seconds after the last
// one, which keeps their motion smooth on a screen of any rate.
pub fn paint(pen: Pen, camera: Camera, night: Night, ahead: F64, aim: Aim, effects: Effects) {
  reef = night.reef
  star = night.star
  daylight = night.daylight()
  seconds = night.seconds() + ahead
  stance = Stance {
    ..star.stance(reef, seconds),
    position: star.position + star.velocity * ahead,
    angle: star.angle + star.spin * ahead,
  }

  limbs = star.limbs(reef, stance)

  water.paint(pen, camera, seconds, daylight)
  for eddy in reef.eddies {
    if camera.spans(eddy.center.x, eddy_radius) { water.paint_eddy(pen, eddy, seconds) }
  }

  effects.paint_flecks(pen)
  scenery.paint_fans(pen, camera, reef, seconds, daylight)
  for number, ray in reef.mantas {
    posture = ray.posture(seconds)
    if not camera.spans(posture.position.x, 240.0) { continue }
    mantas.paint(pen, posture, mantas.light_of(number, star.clinging, seconds))
  }

  chart.paint_wake(pen, night.trail)
  morsels.paint_adrift(pen, camera, reef, night.food, night.swept + night.current() * ahead)
  if night.is_dark() { guides.paint_aim(pen, stance.position, aim) }
  creature.paint(pen, star.arms, limbs, stance)
  guides.paint_touches(pen, night, limbs)
  guides.paint_grips(pen, star.clinging.grips, limbs)
  morsels.paint_carried(pen, night.food, limbs)
  effects.paint_ripples(pen, stance.position)
  scenery.paint_seabed(pen, camera, reef, seconds, daylight)
  if night.is_dark() { guides.paint_way_ahead(pen, camera, night) }
  guides.paint_mark(pen, camera, night, stance.position)
}
