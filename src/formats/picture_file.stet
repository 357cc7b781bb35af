// Picks the format for reading or writing a picture.
import /src/grid { Picture }
import ./jpeg
import ./png
import ./ppm
import ./unreadable { Unreadable }

// Goes by the file's first bytes, whatever its name.
pub fn decode(file: [u8]) -> Picture fails Unreadable {
  if file.starts_with(jpeg.signature) { return jpeg.decode(file) }
  if file.starts_with(png.signature) { return png.decode(file) }
  if file.starts_with(ppm.signature) { return ppm.decode(file) }
  fail :unknown_format
}

// Only formats that keep every pixel are written, or protected areas would change.
pub type Lossless = png | ppm

pub fn Lossless.for_name(name: Str) -> Lossless? {
  Lossless.from_name((try name.cut_last('.').1).lower_ascii())
}

pub fn Lossless.encode(self, picture: Picture) -> List<u8> {
  match self {
    :png => png.encode(picture)
    :ppm => ppm.encode(picture)
  }
}
