// Plain grids for the tests, which are lists of cells and use nothing of the package's tree.
import gridtree { Area, Grid, Point, Range, Stack }
import random { Rng }
import ./scanning { points_where }

pub data Plain { width: Int, height: Int, cells: List<i32?> }

pub fn Plain.at(self, x: Int, y: Int) -> i32? { @cells[y * @width + x] }

pub fn Plain.packed(self) -> Grid { Grid.new(@width, @height, @cells) }

pub fn Plain.area(self) -> Area { Area { x: 0, y: 0, width: @width, height: @height } }

// This reaches level 5.
pub type Side = Int where 0 <= it <= 20

pub type Texture = flat | slope | few_values | noise | extremes

pub data Recipe { width: Side, height: Side, texture: Texture, seed: u16 }

pub fn Recipe.plain(self) -> Plain { textured(@width, @height, @texture, @seed) }

// A recipe for a grid of up to level 10. It has only a few thousand cells, so it's long or square.
pub data Large { texture: Texture, seed: u16 }

pub fn Large.plain(self) -> Plain {
  var rng = random.stream(@seed, 3)
  long = rng.between(30, [70, 140, 700][rng.below(3)])
  short = rng.between(1, 3000 / long)
  (width, height) = if rng.chance(0.5) { (long, short) } else { (short, long) }
  textured(width, height, @texture, @seed)
}

// Returns a texture with a few patches painted over it, which are flat, missing or speckled.
pub fn textured(width: Int, height: Int, texture: Texture, seed: u16) -> Plain {
  var rng = random.new(seed)
  noise_limit = 1 << rng.below(32)
  cells = List.filled_by(width * height, i => {
    some(i32(match texture {
      :flat => 0
      :slope => i % width - 2 * (i / width) + rng.below(2)
      :few_values => rng.below(3) - 1
      :noise => rng.below(2 * noise_limit) - noise_limit
      :extremes => [-0x8000_0000, -0x7fff_ffff, 0, 0x7fff_fffe, 0x7fff_ffff][rng.below(5)]
    }))
  })

  Plain { width, height, cells }.painted(edit rng)
}

pub fn Plain.painted(self, edit rng: Rng) -> Plain {
  var cells = copy @cells
  for _ in 0..rng.below(4) {
    left = rng.below(@width + 1)
    top = rng.below(@height + 1)
    paint: i32? = if rng.chance(0.5) { none } else { i32(rng.below(9) - 4) }
    density = if rng.chance(0.7) { 1.0 } else { 0.3 }
    patch_width = 1 + rng.below(max(24, @width))
    for y in top / 2..min(top + rng.below(24), @height) {
      for x in left / 2..min(left / 2 + patch_width, @width) {
        if rng.chance(density) { cells[y * @width + x] = paint }
      }
    }
  }

  Plain { ..self, cells }
}

// A recipe for a grid of several blocks, in which squares of every size are flat, missing or in a
// narrow band of values. So bounds settle questions above the blocks too. It's thin, to be cheap.
pub data Patchwork { seed: u16 }

pub fn Patchwork.plain(self) -> Plain {
  var rng = random.stream(@seed, 4)
  long = rng.between(129, [300, 600, 1100][rng.below(3)])
  short = rng.between(1, 1500 / long)
  if rng.chance(0.5) { patchwork(long, short, @seed) } else { patchwork(short, long, @seed) }
}

pub fn patchwork(width: Int, height: Int, seed: u16) -> Plain {
  textured(width, height, :few_values, seed).patched(seed)
}

// Paints over some of the squares that the grid is divided into, and leaves the others as they are.
pub fn Plain.patched(self, seed: u16) -> Plain {
  var rng = random.stream(seed, 5), patched = copy self
  var waiting: List<Area> = [Area { x: 0, y: 0, width: 4096, height: 4096 }]
  while waiting.pop() is some(square) {
    part = square.trimmed_to(@area())
    if part.is_empty() { continue }
    if square.width > 1 and (part == @area() or rng.chance(0.4)) {
      half = square.width / 2
      for i in 0..4 {
        (x, y) = (square.x + half * (i % 2), square.y + half * (i / 2))
        waiting.push(Area { x, y, width: half, height: half })
      }
    } else if rng.chance(0.7) {
      (is_missing, base, band) = (rng.chance(0.3), 20 * rng.between(-2, 2), 1 + rng.below(4))
      for Point { x, y } in points_where(part, (_, _) => true) {
        patched.cells[y * @width + x] = if is_missing { none } else { i32(base + rng.below(band)) }
      }
    }
  }

  patched
}

// Returns some window of the grid, which is often all of it, and may be empty.
pub fn Plain.window(self, seed: u16) -> Area {
  if seed % 3 == 0 { return @area() }
  var rng = random.new(seed)
  x = rng.below(@width / 2 + 1)
  y = rng.below(@height / 2 + 1)
  Area { x, y, width: rng.below(@width - x + 1), height: rng.below(@height - y + 1) }
}

pub fn Plain.cells_in(self, area: Area) -> List<i32?> {
  List.filled_by(
    area.width * area.height,
    i => @at(area.x + i % area.width, area.y + i / area.width),
  )
}

pub fn Plain.values_in(self, area: Area) -> List<i32> { @cells_in(area).filter_map(cell => cell) }

// Returns a range whose ends are at or beside the grid's own values, or zero. Some are backward.
pub fn Plain.range(self, seed: u16) -> Range {
  var rng = random.stream(seed, 1)
  ends = List.filled_by(2, _ => Int((rng.choice(@cells) else none) else 0) + rng.between(-1, 1))
  match rng.below(4) {
    0 => Range { low: ends[0], high: Int.max_value() }
    1 => Range { low: Int.min_value(), high: ends[0] }
    2 => Range { low: min(ends[0], ends[1]), high: max(ends[0], ends[1]) }
    else => Range { low: ends[0], high: ends[1] }
  }
}

// Returns a second run: this one shifted and jittered, or an unrelated one, and then painted over.
pub fn Plain.rerun(self, seed: u16) -> Plain {
  var rng = random.stream(seed, 2)
  if rng.chance(0.25) {
    texture = Texture.all[rng.below(Texture.all.size)]
    return textured(@width, @height, texture, seed)
  }

  shift = [0, 0, 1, -5, 60][rng.below(5)]
  jitter = rng.below(3)
  cells = @cells.map(cell => i32.of(Int(try cell) + shift + rng.between(-jitter, jitter)))
  Plain { ..self, cells }.painted(edit rng)
}

pub fn some_tolerance(seed: u16) -> u32 {
  tolerances: [u32; 10] = [0, 0, 1, 2, 5, 12, 60, 1 << 31, 0xffff_fffe, 0xffff_ffff]
  tolerances[Int(seed) % 10]
}

// Grids of one size, in order.
pub data PlainStack { grids: List<Plain> }

// Returns this grid and up to four more. Each is an earlier one again, a rerun of it, or patched.
pub fn Plain.stacked(self, seed: u16) -> PlainStack {
  var rng = random.stream(seed, 6), grids: List<Plain> = [self]
  for _ in 0..rng.below(5) {
    (earlier, next_seed) = (grids[rng.below(grids.size)], u16(rng.below(1 << 16)))
    grids.push(match rng.below(4) {
      0 => earlier
      1 => earlier.rerun(next_seed)
      else => earlier.patched(next_seed)
    })
  }

  rng.shuffle(edit grids)
  PlainStack { grids }
}

pub fn PlainStack.packed(self) -> Stack { Stack.new(@grids.map(plain => plain.packed())) }

pub fn PlainStack.column(self, x: Int, y: Int) -> List<i32?> { @grids.map(plain => plain.at(x, y)) }
