// The night's food, both adrift and on its way down the arms.
import browser
import ../rules/food { Food, ticks_per_branch }
import ../sea/geometry { Vector, scatter }
import ../sea/plankton
import ../sea/pose { Limb }
import ../sea/reef { Reef }
import ./camera { Camera }
import ./drawing { Pen, add_circle, fill, rgb }

pub const morsel_color = rgb(150, 255, 214)

pub fn paint_adrift(pen: Pen, camera: Camera, reef: Reef, food: Food, swept: F64) {
  near = plankton.numbers_between(reef, camera.top_left().x - 20.0, camera.bottom_right().x + 20.0)
  var lights = List<(Vector, F64)>()
  for morsel in near {
    if not food.is_adrift(morsel) { continue }
    speck = plankton.speck(reef, morsel, swept)
    if speck.brightness == 0.0 { continue }
    twinkle = 1.0 + 0.18 * (swept / 45.0 + 30.0 * scatter(morsel, 0.0)).sin()
    if camera.spans(speck.position.x, 20.0) {
      lights.push((speck.position, speck.brightness * twinkle))
    }
  }

  paint_lights(pen, lights)
}

pub fn paint_carried(pen: Pen, food: Food, limbs: [Limb]) {
  paint_lights(pen, carried_points(food, limbs).map(point => (point, 1.0)))
}

fn carried_points(food: Food, limbs: [Limb]) -> List<Vector> {
  food.morsels.filter_map(morsel => {
    :carried(branch, progress) = morsel else return none
    limbs[branch].point(1.0 - F64(progress) / F64(ticks_per_branch))
  })
}

// Each light has a place and a size. Stacked discs make a halo far more cheaply than a blur does.
fn paint_lights(pen: Pen, lights: [(Vector, F64)]) {
  for (radius, opacity) in [(11.0, 0.06), (6.5, 0.16), (3.0, 1.0)] {
    pen.begin_path()
    for (center, size) in lights { add_circle(pen, center, radius * size) }
    fill(pen, morsel_color.css(opacity: opacity))
  }
}
