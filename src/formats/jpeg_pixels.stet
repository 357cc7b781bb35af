// Turns a frame's frequencies into pixels, on all cores.
part of jpeg

// Where each of a block's frequencies goes in its square, as (column, row).
const zigzag: List<(Int, Int)> = List.filled_by(64, n => (n % 8, n / 8)).sorted_by(((x, y)) => {
  (x + y, if (x + y) % 2 == 0 { x } else { y })
})

type Square = [[F32; 8]; 8]

// `waves[frequency][position]` is the inverse cosine transform's weight along one axis.
const waves: Square = cosine_waves()

fn cosine_waves() -> Square {
  var weights: Square = [[0.0; 8]; 8]
  for frequency in 0..8 {
    scale = if frequency == 0 { (0.125).sqrt() } else { 0.5 }
    for at in 0..8 {
      weights[frequency][at] = F32(scale * (F64((2 * at + 1) * frequency) * pi / 16.0).cos())
    }
  }

  weights
}

simd fn inverse_transform(block: Block, steps: Steps) -> [[u8; 8]; 8] {
  var across: Square = [[0.0; 8]; 8]
  for at, (column, row) in zigzag {
    if block[at] == 0 { continue }
    amount = F32(block[at]) * F32(steps[at])
    for x in 0..8 { across[row][x] += amount * waves[column][x] }
  }

  var samples = [[u8(0); 8]; 8]
  for y in 0..8 {
    var line = [F32(128.5); 8]  // Samples are stored less 128, and the half rounds them.
    for row in 0..8 {
      for x in 0..8 { line[x] += across[row][x] * waves[row][y] }
    }

    for x in 0..8 { samples[y][x] = u8(line[x].to_int_clamped(0, 255)) }
  }

  samples
}

// A pixel's position among a component's samples: `weight` 256ths of the way from one to the next.
data Between { before: Int, after: Int, weight: u8 }

fn Between.blend(self, before: Int, after: Int) -> Int { 256 * before + (after - before) * @weight }

// The standard doesn't say how to fill in between samples. Like libjpeg, which most viewers use,
// this only interpolates if they're at most two pixels apart both ways, and otherwise repeats them.
fn Frame.is_interpolated(self, component: Component) -> Bool {
  @most_across <= 2 * component.across and @most_down <= 2 * component.down
}

fn positions(
  pixels: Int,
  samples: Int,
  sampling: Int,
  most: Int,
  is_interpolated: Bool,
) -> List<Between> {
  List.filled_by(pixels, pixel => {
    center = if is_interpolated {
      max((2 * pixel + 1) * sampling * 128 / most - 128, 0)
    } else {
      pixel * sampling / most * 256
    }

    Between {
      before: center / 256,
      after: min(center / 256 + 1, samples - 1),
      weight: u8(center % 256),
    }
  })
}

// A component's samples, which may be fewer than the picture's pixels.
data Plane {
  samples: List<u8>,
  stride: Int,
  is_full: Bool,
  columns: List<Between>,
  rows: List<Between>,
}

fn Frame.plane(self, component: Component) -> Plane {
  steps = component.steps else fail Unreadable.damaged("scan header")
  stride = 8 * component.blocks[0].size
  var samples = List.filled(8 * stride * component.blocks.size, u8(0))
  samples.parallel_chunks(8 * stride, (start, edit band) => {
    for column, block in component.blocks[start / (8 * stride)] {
      for y, line in inverse_transform(block, steps) {
        band[y * stride + 8 * column..][..8].copy_from(line)
      }
    }
  })

  (width, height) = @samples(component)
  is_interpolated = @is_interpolated(component)
  columns = positions(@width, width, component.across, @most_across, is_interpolated)
  rows = positions(@height, height, component.down, @most_down, is_interpolated)
  Plane { samples, stride, is_full: width == @width and height == @height, columns, rows }
}

// Returns a level for each pixel in a row, from the samples around it.
fn Plane.row(self, y: Int) -> List<u8> {
  if @is_full { return @samples[y * @stride..][..@columns.size] }
  down = @rows[y]
  upper = @samples.chunk(down.before, @stride)
  lower = @samples.chunk(down.after, @stride)
  blended = List.filled_by(@stride, x => down.blend(upper[x], lower[x]))
  @columns.map(across => level(across.blend(blended[across.before], blended[across.after])))
}

fn Frame.picture(self, is_rgb: Bool) -> Picture {
  planes = @components.map(component => @plane(component))
  rows = parallel.filled_by(@height, y => {
    first = planes[0].row(y)
    if planes.size == 1 { return first.map(gray) }
    (second, third) = (planes[1].row(y), planes[2].row(y))
    List.filled_by(@width, x => {
      if is_rgb {
        return Rgb { red: first[x], green: second[x], blue: third[x] }
      }

      from_luma_and_chroma(first[x], second[x], third[x])
    })
  })

  Grid.of_rows(@width, rows)
}

// These are JFIF's weights, in 65536ths.
inline fn from_luma_and_chroma(luma: u8, blue_chroma: u8, red_chroma: u8) -> Rgb {
  (base, blue, red) = (Int(luma) << 16, Int(blue_chroma) - 128, Int(red_chroma) - 128)
  Rgb {
    red: level(base + 91_881 * red),
    green: level(base - 22_554 * blue - 46_802 * red),
    blue: level(base + 116_130 * blue),
  }
}

// Rounds from 65536ths.
fn level(scaled: Int) -> u8 { u8(((scaled + (1 << 15)) >> 16).clamp(0, 255)) }
