// The shapes that are painted: the letters, and the outline or panel that may back them.
import ./distance
import ./grid { Grid, Length, Mask }
import ./lettering { FontSize, padding }

pub type Backing = outline | panel

// How much of a pixel each shape covers, out of 255. The backing never fades under a letter.
pub data Cover { letter: u8, backing: u8 } where letter == 0 or backing == 255

pub fn Cover.is_solid(self) -> Bool { @letter == 255 }

pub type Stencil = Grid<Cover>

// Whether each partly covered pixel is beside one with more ink. If so, going from any of a
// letter's pixels toward more ink ends at a solid one, so every separate dot, stroke and accent has
// one.
pub spec fn has_no_faint_mark(stencil: Stencil) -> Bool {
  opaque
  every y in 0..stencil.height {
    every x in 0..stencil.width {
      if 0 < stencil.rows[y][x].letter < 255 { is_beside_more_ink(stencil, x, y) }
    }
  }
}

spec fn is_beside_more_ink(stencil: Stencil, x: Int, y: Int) -> Bool {
  any row in max(y - 1, 0)..min(y + 2, stencil.height) {
    any column in max(x - 1, 0)..min(x + 2, stencil.width) {
      stencil.rows[row][column].letter > stencil.rows[y][x].letter
    }
  }
}

// The mask may be just a band of a panel's box, which then has more rows above or below it.
pub fn Backing.around(
  self,
  letters: Mask,
  size: FontSize,
  above: Length = 0,
  below: Length = 0,
) -> Stencil {
  claim result.width == letters.width and result.height == letters.height
  claim every y in 0..letters.height {
    every x in 0..letters.width { result.rows[y][x].letter == letters.rows[y][x] }
  }

  match self {
    :outline => outlined(letters, radius: max(size / 12, 2))
    :panel => paneled(letters, padding(size) * 2 / 3, above, below)
  }
}

fn outlined(letters: Mask, radius: Int) -> Stencil {
  squared = distance.squared_to_ink(letters, radius + 1)
  Grid.filled_by(letters.width, letters.height, (x, y) => {
    Cover { letter: letters.at(x, y), backing: within(radius, squared.at(x, y)) }
  })
}

// The panel fills the box, apart from its rounded corners.
fn paneled(letters: Mask, radius: Int, above: Length, below: Length) -> Stencil {
  Grid.filled_by(letters.width, letters.height, (x, y) => {
    across = max(radius - min(x, letters.width - 1 - x), 0)
    down = max(radius - min(above + y, below + letters.height - 1 - y), 0)
    Cover { letter: letters.at(x, y), backing: within(radius, across * across + down * down) }
  })
}

// Covers all that's within the radius, and fades over one more pixel for a smooth edge.
fn within(radius: Int, squared_distance: Int) -> u8 {
  u8((255.0 * (F64(radius + 1) - F64(squared_distance).sqrt())).to_int_clamped(0, 255))
}
