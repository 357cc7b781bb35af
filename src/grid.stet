// Rectangles, and the grids of pixels that they're measured on. (0, 0) is the top left.
import parallel
import ./color { Rgb }

// A position or a distance in pixels. The limit is PNG's.
pub type Length = Int where 0 <= it < 1 << 31

pub data Rect { x: Length, y: Length, width: Length, height: Length }

// These are the first column and row that are past the rectangle.
pub fn Rect.right(self) -> Int { @x + @width }
pub fn Rect.bottom(self) -> Int { @y + @height }

pub fn Rect.contains(self, x: Int, y: Int) -> Bool {
  // The claims on protected areas and on painting rest on this, so a slip above mustn't change it.
  claim result == (0 <= x - @x < @width and 0 <= y - @y < @height)

  @x <= x < @right() and @y <= y < @bottom()
}

pub fn Rect.overlaps(self, other: Rect) -> Bool {
  // The claims on free places rest on this.
  claim result == any x: Int {
    any y: Int { @contains(x, y) and other.contains(x, y) }
  }

  spec (x, y) = (max(@x, other.x), max(@y, other.y))
  prove (@contains(x, y) and other.contains(x, y))
    == (x < min(@right(), other.right()) and y < min(@bottom(), other.bottom()))
  max(@x, other.x) < min(@right(), other.right())
    and max(@y, other.y) < min(@bottom(), other.bottom())
}

pub Rect is Shown {
  fn text(self) -> Text { "{@x},{@y},{@width},{@height}" }
}

pub Rect is FromText {
  misfit = "must be X,Y,WIDTH,HEIGHT in pixels, such as 40,0,300,200"

  fn read(text: Str) -> Rect? {
    [x, y, width, height] = text.split(',').map(read_length) else return none
    Rect { x: try x, y: try y, width: try width, height: try height }
  }
}

fn read_length(text: Str) -> Length? { Length.of(try text.trim().parse_digits(10)) }

pub type Grid<T> {
  pub readonly width: Length,
  pub readonly height: Length,
  pub readonly rows: List<List<T>>,
}
  claim @rows.size == @height
  claim every row in @rows { row.size == @width }

pub type Picture = Grid<Rgb>

// How much of each pixel a shape covers, from 0 (none of it) to 255 (solid).
pub type Mask = Grid<u8>

pub fn Grid.of_rows<T: Plain>(width: Length, take rows: List<List<T>>) -> Grid<T> {
  require rows.all(row => row.size == width)

  Grid { width, height: rows.size, rows }
}

// Works out the item at each x and y, on all cores.
pub fn Grid.filled_by<T: Plain>(
  width: Length,
  height: Length,
  item: pure fn(Int, Int) -> T,
) -> Grid<T> {
  rows = parallel.filled_by(height, y => List.filled_by(width, x => item(x, y)))
  Grid { width, height, rows }
}

pub fn Grid.bounds<T: Plain>(self) -> Rect { Rect { x: 0, y: 0, width: @width, height: @height } }

pub fn Grid.at<T: Plain>(self, x: Int, y: Int) -> T { @rows[y][x] }

pub fn Grid.set<T: Plain>(edit self, x: Int, y: Int, item: T) { @rows[y][x] = item }
