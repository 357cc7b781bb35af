// A proof about two calls of `make`. The program never calls it.
part of banner

// Compares a banner with and without its border. It only fails if the one without is refused.
pub fn border_changes_nothing_inside(photo: Picture, request: Request) -> ProofOnly<Bool> {
  proved require if request.title.fixed_size is some(size) { size >= least_size(request.details) }
  claim if succeeds { result }

  var plain = copy photo, bordered = copy photo
  without = make(edit plain, Request { ..request, border: none })
  design = make(edit bordered, request) catch _ { return proof_only(false) }
  proof_only(
    design == Design { ..without, border: design.border } and every y in 0..photo.height {
      every x in 0..photo.width {
        (design.border is some(border) and border.covers(x, y, photo))
          or bordered.rows[y][x] == plain.rows[y][x]
      }
    }
  )
}
