// Turns a photo into a banner.
import ./border { Border }
import ./color { Contrast, Rgb }
import ./grid { Length, Picture, Rect }
import ./layout { Layout, Wrappings }
import ./lettering { FontSize }
import ./painting { Drawing, Shade }
import ./placement { Room, busyness, busyness_in }
import ./stacking { Part, PartRequest, box_height, box_width, least_size }
import ./stencil { Backing, has_no_faint_mark }

pub data Request {
  title: PartRequest,
  details: PartRequest? = none,
  protected: List<Rect>,
  contrast: Contrast,
  backing: Backing,
  border: Rgb? = none,
}

// What was painted.
pub data Design { layout: Layout, title: Shaded, details: Shaded?, border: Border? = none }

pub data Shaded { part: Part, drawing: Drawing, shade: Shade }

pub type Refusal =
  | area_outside(area: Rect, photo: Rect)
  | no_room
  | contrast_out_of_reach
  | no_panel_for_both

pub Refusal is Shown {
  fn text(self) -> Text {
    match self {
      :area_outside(area, photo) => {
        "the protected area {area} covers none of the {photo.width}x{photo.height} photo"
      }
      :no_room => "there's no room: use fewer words, a smaller size or smaller protected areas"
      :contrast_out_of_reach => {
        "no shading gives that contrast: ask for less, or use a color nearer to white or black"
      }
      :no_panel_for_both => "no panel gives both colors that contrast: try --shading outline"
    }
  }
}

pub fn make(edit photo: Picture, request: Request) -> Design fails Refusal {
  proved require if request.title.fixed_size is some(size) { size >= least_size(request.details) }

  // Protected areas are untouched.
  claim photo.width == (old photo).width and photo.height == (old photo).height
  claim every y in 0..photo.height {
    every x in 0..photo.width {
      if request.protected.any(area => area.contains(x, y)) {
        photo.rows[y][x] == (old photo).rows[y][x]
      }
    }
  }

  // The shades that are painted give every solid letter pixel its contrast, and no lighter ones
  // would.
  claim if succeeds { result.is_painted(photo, old photo, request.protected) }
  claim if succeeds { result.reads(old photo) }
  claim if succeeds { result.is_lightest(old photo, request.backing) }

  // The letters that are painted are the whole wording, in the colors that were asked for.
  claim if succeeds { result.layout.spells(request.title.wording, request.details) }
  claim if succeeds { result.is_stacked() and result.is_drawn_for(request) }

  // The title is at least half as large again as its details, and none of it is level with them.
  claim if succeeds and result.details is some(details) {
    2 * result.title.part.size >= 3 * details.part.size
      and result.title.drawing.box().bottom() <= details.drawing.y
      and details.part.ink_top - result.title.part.ink_bottom() >= 9
  }

  // There's a border just if one was asked for, and it's half the margin wide, rounded up.
  claim if succeeds { result.border?.color == request.border }
  claim if succeeds and result.border is some(border) {
    0 <= 2 * border.width - min(photo.width, photo.height) / 40 <= 1
  }

  // A gap is reported just if a pixel of the border is protected.
  claim if succeeds and result.border is some(border) {
    border.has_gap == any y in 0..photo.height {
      any x in 0..photo.width {
        border.covers(x, y, photo) and request.protected.any(area => area.contains(x, y))
      }
    }
  }

  // The border never touches the words or their shading.
  claim if succeeds and result.border is some(border) {
    result.title.is_clear_of(border, photo)
      and if result.details is some(details) { details.is_clear_of(border, photo) }
  }

  // The headline is in a free place, and no other is calmer.
  claim if succeeds { request.allows(result.layout.box, photo.width, photo.height) }
  claim if succeeds {
    every other: Rect {
      if other.width == result.layout.box.width
          and other.height == result.layout.box.height
          and request.allows(other, photo.width, photo.height) {
        busyness_in(old photo, result.layout.box) <= busyness_in(old photo, other)
      }
    }
  }

  // Its size and its line breaks are chosen by the rules in NOTES.md.
  claim if succeeds and request.title.fixed_size is some(size) { result.layout.title_size == size }
  claim if succeeds
      and Wrappings(request.title.wording, request.details, photo.height) returns wrappings
      and busyness(old photo) returns busy {
    result.layout.is_best_of(wrappings, busy, request.room(photo.width, photo.height))
      and (request.title.fixed_size is not none
        or result.layout.is_nearly_largest(
          wrappings,
          least_size(request.details),
          min(photo.width, photo.height),
          request.room(photo.width, photo.height),
        ))
  }

  // Each refusal is true.
  claim (fails :area_outside(_, _))
    == request.protected.any(area => not area.overlaps((old photo).bounds()))
  claim if fails :no_room
      and Wrappings(request.title.wording, request.details, photo.height) returns wrappings {
    every size: FontSize {
      if size >= (request.title.fixed_size else least_size(request.details)) {
        wrappings.have_no_room(size, request.room(photo.width, photo.height))
      }
    }
  }

  claim if fails :contrast_out_of_reach { request.has_hopeless_color() }
  claim if fails :no_panel_for_both {
    request.backing is :panel and request.details is not none and not request.has_hopeless_color()
  }

  // Such an area is a slip, and whatever it was meant for would be left unprotected.
  if request.protected.first_where(area => not area.overlaps(photo.bounds())) is some(area) {
    fail :area_outside(area, photo.bounds())
  }

  room = request.room(photo.width, photo.height)
  chosen = layout.choose(photo, room, request.title, request.details) else fail :no_room
  design = request.design(chosen, photo)
  design.title.drawing.paint(edit photo, design.title.shade)
  if design.details is some(details) { details.drawing.paint(edit photo, details.shade) }
  prove design.is_painted(photo, old photo, request.protected)

  // The border comes last, so that it plays no part in choosing the place or the shade.
  border_color = request.border else return design
  inset = margin(photo.width, photo.height)
  Design { ..design, border: border.paint(edit photo, border_color, inset, request.protected) }
}

// This is only here for its claim, which compares a banner with and without its border. It only
// fails if the one without is refused.
pub fn border_changes_nothing_inside(photo: Picture, request: Request) -> ProofOnly<Bool> {
  proved require if request.title.fixed_size is some(size) { size >= least_size(request.details) }
  claim if succeeds { result }

  var plain = copy photo, bordered = copy photo
  without = make(edit plain, Request { ..request, border: none })
  design = make(edit bordered, request) catch _ { return proof_only(false) }
  proof_only(
    design == Design { ..without, border: design.border } and every y in 0..photo.height {
      every x in 0..photo.width {
        (design.border is some(border) and border.covers(x, y, photo))
          or bordered.rows[y][x] == plain.rows[y][x]
      }
    }
  )
}

// Draws each part of the layout, and chooses its shade.
fn Request.design(self, chosen: Layout, photo: Picture) -> Design fails Refusal {
  proved require chosen.box.width == box_width(chosen.title, chosen.details, chosen.title_size)
  proved require chosen.box.height == box_height(chosen.title, chosen.details, chosen.title_size)
  proved require (chosen.details is none) == (@details is none)
  proved require if chosen.details is some(under) {
    under.size_under(chosen.title_size) <= chosen.title_size
  }

  claim if succeeds {
    result.layout == chosen
      and result.is_stacked()
      and result.is_drawn_for(self)
      and result.border is none
  }

  claim if succeeds { result.reads(photo) and result.is_lightest(photo, @backing) }
  claim not fails :area_outside(_, _) and not fails :no_room
  claim if fails :contrast_out_of_reach { @has_hopeless_color() }

  // A panel is only refused if no shade would serve both parts in this place, though each color
  // could have the contrast alone.
  claim if fails :no_panel_for_both {
    @backing is :panel and @details is not none and not @has_hopeless_color()
  }

  claim if fails :no_panel_for_both
      and chosen.details is some(under)
      and @details is some(wanted)
      and stacking.title_part(chosen.title, chosen.title_size, chosen.box) returns upper
      and under.part_under(upper, chosen.box) returns lower
      and @draw_part(upper, chosen, @title.ink) returns title
      and @draw_part(lower, chosen, wanted.ink) returns details {
    every shade: Shade {
      not (title.reads(photo, shade) and details.reads(photo, shade))
    }
  }

  upper = stacking.title_part(chosen.title, chosen.title_size, chosen.box)
  title = @draw_part(upper, chosen, @title.ink)
  (some(under), some(wanted)) = (chosen.details, @details)
    else return Design { layout: chosen, title: shaded_alone(upper, title, photo), details: none }
  lower = under.part_under(upper, chosen.box)
  details = @draw_part(lower, chosen, wanted.ink)
  match @backing {
    :outline => Design {
      layout: chosen,
      title: shaded_alone(upper, title, photo),
      details: shaded_alone(lower, details, photo),
    }
    :panel => {
      shade = painting.lightest_shade([title, details], photo) else {
        is_each_in_reach = @contrast.is_in_reach(title.ink) and @contrast.is_in_reach(details.ink)
        fail if is_each_in_reach { :no_panel_for_both } else { :contrast_out_of_reach }
      }

      Design {
        layout: chosen,
        title: Shaded { part: upper, drawing: title, shade },
        details: Shaded { part: lower, drawing: details, shade },
      }
    }
  }
}

fn Request.draw_part(self, part: Part, chosen: Layout, ink: Rgb) -> Drawing {
  proved require part.fits_band()
  claim is_drawn(part, result, ink, @contrast)

  letters = part.letters()

  // With no solid pixel, any contrast would count as met, and white could be painted on white.
  if not letters.rows.any(row => row.has(255)) { panic("a wording has ink") }

  // Each part has an outline of its own, but only its band of the one panel.
  stencil = @backing.around(
    letters,
    if @backing is :panel { chosen.title_size } else { part.size },
    above: part.band.y - chosen.box.y,
    below: chosen.box.bottom() - part.band.bottom(),
  )
  proof stacking.drawn_marks_are_solid(part, stencil)
  Drawing { stencil, x: part.band.x, y: part.band.y, ink, contrast: @contrast }
}

fn shaded_alone(take part: Part, take drawing: Drawing, photo: Picture) -> Shaded fails Refusal {
  claim if succeeds { result.part == old part and result.drawing == old drawing }
  claim if succeeds {
    result.drawing.reads(photo, result.shade) and result.is_lightest(photo)
  }

  claim if fails {
    (fails :contrast_out_of_reach) and is_hopeless((old drawing).ink, (old drawing).contrast)
  }

  proof painting.some_shade_serves(drawing, photo)
  shade = painting.lightest_shade([drawing], photo) else fail :contrast_out_of_reach
  Shaded { part, drawing, shade }
}

// The calmest place is often a corner, where a headline would look cramped without a margin.
fn margin(width: Length, height: Length) -> Length { min(width, height) / 40 }

fn Request.room(self, width: Length, height: Length) -> Room {
  claim every box: Rect { result.is_free(box) == @allows(box, width, height) }

  inset = margin(width, height)
  frame = Rect { x: inset, y: inset, width: width - 2 * inset, height: height - 2 * inset }
  Room { frame, protected: @protected }
}

// Whether a box is off every protected area, and a 40th of the shorter side from a photo's edges.
spec fn Request.allows(self, box: Rect, width: Int, height: Int) -> Bool {
  nearest_edge = min(min(box.x, width - box.x - box.width), min(box.y, height - box.y - box.height))
  nearest_edge >= min(width, height) / 40 and every area in @protected { not area.overlaps(box) }
}

// Whether no color at all has the contrast with the title's, or none has it with the details'.
spec fn Request.has_hopeless_color(self) -> Bool {
  is_hopeless(@title.ink, @contrast)
    or (@details is some(details) and is_hopeless(details.ink, @contrast))
}

spec fn is_hopeless(ink: Rgb, contrast: Contrast) -> Bool {
  every behind: Rgb { not contrast.is_met(ink, behind) }
}

// Whether `banner` is `photo` with each part, its shade and any border on it, and no other change.
spec fn Design.is_painted(self, banner: Picture, photo: Picture, protected: [Rect]) -> Bool {
  banner.width == photo.width and banner.height == photo.height and every y in 0..photo.height {
    every x in 0..photo.width {
      banner.rows[y][x]
        == if @border is some(border)
            and border.covers(x, y, photo)
            and not protected.any(area => area.contains(x, y)) {
              border.color
            } else {
              @shown_at(x, y, photo.rows[y][x])
            }
    }
  }
}

spec fn Design.shown_at(self, x: Int, y: Int, pixel: Rgb) -> Rgb {
  if @details is some(details) and y >= details.drawing.y {
    details.drawing.shown_at(x, y, pixel, details.shade)
  } else {
    @title.drawing.shown_at(x, y, pixel, @title.shade)
  }
}

// A part's letters and shading are all in its drawing's box.
spec fn Shaded.is_clear_of(self, border: Border, photo: Picture) -> Bool {
  every y in 0..photo.height {
    every x in 0..photo.width {
      not (@drawing.box().contains(x, y) and border.covers(x, y, photo))
    }
  }
}

spec fn Design.reads(self, photo: Picture) -> Bool {
  @title.drawing.reads(photo, @title.shade)
    and if @details is some(details) { details.drawing.reads(photo, details.shade) }
}

// Whether each outline would fail its own part if it were lighter, or the one panel would fail
// either.
spec fn Design.is_lightest(self, photo: Picture, backing: Backing) -> Bool {
  details = @details else return @title.is_lightest(photo)
  match backing {
    :outline => @title.is_lightest(photo) and details.is_lightest(photo)
    :panel => details.shade == @title.shade and every other: Shade {
      if other.opacity < details.shade.opacity {
        not (@title.drawing.reads(photo, other) and details.drawing.reads(photo, other))
      }
    }
  }
}

spec fn Shaded.is_lightest(self, photo: Picture) -> Bool {
  every other: Shade {
    if other.opacity < @shade.opacity { not @drawing.reads(photo, other) }
  }
}

// Whether the parts are the layout's, and share out its box as NOTES.md says.
spec fn Design.is_stacked(self) -> Bool {
  (box, size, title) = (@layout.box, @layout.title_size, @title.part)
  last = @details?.part else title
  title.block == @layout.title
    and title.size == size
    and title.band == Rect { ..box, height: title.band.height }
    and title.ink_top == box.y + size / 3
    and title.band.bottom() == title.ink_bottom() + size / 3
    and box.bottom() == last.ink_bottom() + size / 3
    and box.width
      == max(title.block.ink_width_at(size), last.block.ink_width_at(last.size)) + size / 3 * 2
    and (@details is none) == (@layout.details is none)
    and if @layout.details is some(under) {
      last.block == under.block
        and last.size == (under.fixed_size else max(size / 2, 12))
        and last.ink_top == title.ink_bottom() + size / 2
        and last.band.x == box.x
        and last.band.width == box.width
        and last.band.y == title.band.bottom()
        and last.band.bottom() == box.bottom()
    }
}

spec fn Design.is_drawn_for(self, request: Request) -> Bool {
  is_drawn(@title.part, @title.drawing, request.title.ink, request.contrast)
    and if @details is some(details) {
      request.details is some(wanted)
        and is_drawn(details.part, details.drawing, wanted.ink, request.contrast)
    }
}

// Whether the drawing is the part's letters, and no mark is so thin that the rule on contrast
// misses it.
spec fn is_drawn(part: Part, drawing: Drawing, ink: Rgb, contrast: Contrast) -> Bool {
  drawing.ink == ink
    and drawing.contrast == contrast
    and drawing.box() == part.band
    and part.is_drawn_in(drawing.stencil)
    and has_no_faint_mark(drawing.stencil)
    and any row in drawing.stencil.rows {
      any cover in row { cover.letter == 255 }
    }
}
