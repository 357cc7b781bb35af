// How far each pixel of a mask is from the nearest ink. This is Meijster's exact transform, whose
// time doesn't depend on the distances, so a thick outline costs no more than a thin one.
import parallel
import ./grid { Grid, Length, Mask }

// Returns the squares of the distances. One that's more than `reach` is given as `reach`.
pub fn squared_to_ink(mask: Mask, reach: Length) -> Grid<Int> {
  Grid.of_rows(mask.width, parallel.map(vertical_distances(mask, reach), squared_along_row))
}

// Returns how far each pixel is from ink in its own column.
fn vertical_distances(mask: Mask, reach: Length) -> List<List<Length>> {
  var rows: List<List<Length>> =
    mask.rows.map(row => row.map(covered => if covered == 0 { reach } else { 0 }))
  for y in 1..rows.size { spread(edit rows[y], rows[y - 1]) }
  for y in reverse 1..rows.size { spread(edit rows[y - 1], rows[y]) }
  rows
}

fn spread(edit row: [Length], neighbor: [Length]) {
  require row.size == neighbor.size

  for x in 0..row.size { row[x] = min(row[x], neighbor[x] + 1) }
}

// The nearest ink in one column, which is also the nearest of all to the pixels from `from` on.
data Source { column: Int, rise: Int, from: Int }

fn Source.squared_to(self, x: Int) -> Int { (x - @column) * (x - @column) + @rise * @rise }

// Returns the first x that's nearer to `later`, whose column is further right.
fn Source.overtaken_at(self, later: Source) -> Int {
  (later.squared_to(0) - @squared_to(0)).floor_div(2 * (later.column - @column)) + 1
}

fn squared_along_row(rises: List<Length>) -> List<Int> {
  var sources = List<Source>()
  for column, rise in rises {
    var source = Source { column, rise, from: 0 }
    while sources.last() is some(last)
        and source.squared_to(last.from) < last.squared_to(last.from) {
      _ = sources.pop()
    }

    if sources.last() is some(last) { source.from = last.overtaken_at(source) }
    if source.from < rises.size { sources.push(source) }
  }

  var squared = List<Int>()
  for at, source in sources {
    until = sources.get(at + 1)?.from else rises.size
    for x in source.from..until { squared.push(source.squared_to(x)) }
  }

  squared
}
