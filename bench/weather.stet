// Made-up weather on a global quarter-degree grid. It's rough at every scale, as real fields are.
import random

pub const width = 1440
pub const height = 721

// Returns noise of about -1 to 1, in which features of half the size have 0.6 of the strength.
fn fractal(seed: Int) -> List<F64> {
  var rng = random.new(seed), field = List.filled(width * height, 0.0), strength = 0.5
  for octave in reverse 0..8 {
    step = 1 << octave
    columns = width / step + 2
    knots = List.filled_by(columns * (height / step + 2), _ => 2.0 * rng.float() - 1.0)
    for y in 0..height {
      down = F64(y % step) / F64(step)
      for x in 0..width {
        across = F64(x % step) / F64(step)
        at = (y / step) * columns + x / step
        upper = blend(knots[at], knots[at + 1], across)
        lower = blend(knots[at + columns], knots[at + columns + 1], across)
        field[y * width + x] += strength * blend(upper, lower, down)
      }
    }

    strength *= 0.6
  }

  field
}

fn blend(a: F64, b: F64, share: F64) -> F64 { a + (b - a) * share }

fn whole(number: F64) -> i32 {
  i32(number.round().to_int() else panic("the weather is finite"))
}

// Returns temperatures in degrees Celsius, multiplied by the scale.
pub fn temperature(seed: Int, scale: F64) -> List<i32?> {
  noise = fractal(seed)
  List.filled_by(width * height, i => {
    latitude = (F64(i / width) / 4.0 - 90.0).to_radians()
    some(whole(scale * (55.0 * latitude.cos() - 27.0 + 15.0 * noise[i])))
  })
}

// Returns tenths of a degree, with about a third of the cells missing, since they're land.
pub fn sea_temperature(seed: Int) -> List<i32?> {
  land = fractal(-1)
  air = temperature(seed, 10.0)
  List.filled_by(width * height, i => if land[i] > 0.12 { none } else { air[i] })
}

// Returns tenths of a millimeter. Most cells are dry.
pub fn rain(seed: Int) -> List<i32?> {
  fractal(seed).map(noise => some(whole(1000.0 * max(noise - 0.25, 0.0))))
}

// Returns a run that's the same but for a storm 100 cells across, where values are 50 higher.
pub fn with_storm(cells: [i32?]) -> List<i32?> {
  List.filled_by(width * height, i => {
    (x, y) = (i % width - 700, i / width - 300)
    cells[i].map(value => if x * x + y * y < 50 * 50 { value + 50 } else { value })
  })
}

// Returns a rerun, which is off by 1 in about one cell in twenty.
pub fn rerun(cells: [i32?], seed: Int) -> List<i32?> {
  var rng = random.stream(seed, 1)
  cells.map(cell => {
    draw = rng.below(40)
    cell.map(value => value + i32(draw == 0) - i32(draw == 1))
  })
}

// Returns another member of the ensemble, which differs nearly everywhere by up to a few tens.
pub fn other_member(cells: [i32?], seed: Int) -> List<i32?> {
  var rng = random.stream(seed, 2)
  drift = fractal(seed + 1_000_000)
  List.filled_by(width * height, i => {
    change = whole(35.0 * drift[i]) + i32(rng.between(-4, 4))
    cells[i].map(value => value + change)
  })
}
