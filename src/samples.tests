// Pictures and wording for the tests of other modules.
import random
import ./color { Rgb, white }
import ./grid { Grid, Length, Picture }
import ./lettering { FontSize }
import ./stacking { PartRequest }
import ./wording { Wording }

pub type Side = Int where 1 <= it <= 12

// Returns a picture in which every byte is random, from `low` to `high`.
pub fn noise(width: Length, height: Length, seed: u8, low: u8 = 0, high: u8 = 255) -> Picture {
  var rng = random.new(seed)
  rows = List.filled_by(height, _ => List.filled_by(width, _ => {
    levels = List.filled_by(3, _ => low + u8(rng.below(Int(high - low) + 1)))
    Rgb { red: levels[0], green: levels[1], blue: levels[2] }
  }))

  Grid.of_rows(width, rows)
}

pub fn saying(text: Str, fixed_size: FontSize? = none, ink: Rgb = white) -> PartRequest {
  PartRequest { wording: Wording(text), ink, fixed_size }
}
