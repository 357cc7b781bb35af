// Turns a photo into a banner. The terms that its claims use are defined in banner_spec.stet.
part banner_spec, proofs/banner

import ./border { Border }
import ./color { Contrast, Rgb }
import ./grid { Length, Picture, Rect }
import ./layout { Layout, Wrappings }
import ./lettering { FontSize }
import ./painting { Drawing, Shade }
import ./placement { Room, busyness, busyness_in }
import ./refusal { Refusal }
import ./stacking { Part, PartRequest, box_height, box_width, least_size }
import ./stencil { Backing, has_no_faint_mark }

pub data Request {
  title: PartRequest,
  details: PartRequest? = none,
  protected: List<Rect>,
  contrast: Contrast,
  backing: Backing,
  border: Rgb? = none,
}

// What was painted.
pub data Design { layout: Layout, title: Shaded, details: Shaded?, border: Border? = none }

pub data Shaded { part: Part, drawing: Drawing, shade: Shade = painting.no_shade }

pub fn make(edit photo: Picture, request: Request) -> Design fails Refusal {
  proved require if request.title.fixed_size is some(size) { size >= least_size(request.details) }

  // Protected areas are untouched.
  claim photo.width == (old photo).width and photo.height == (old photo).height
  claim every y in 0..photo.height {
    every x in 0..photo.width {
      if request.protected.any(area => area.contains(x, y)) {
        photo.rows[y][x] == (old photo).rows[y][x]
      }
    }
  }

  // The shades that are painted give every solid letter pixel its contrast, and no lighter ones
  // would.
  claim if succeeds { result.is_painted(photo, old photo, request.protected) }
  claim if succeeds { result.reads(old photo) }
  claim if succeeds { result.is_lightest(old photo, request.backing) }

  // The letters that are painted are the whole wording, in the colors that were asked for.
  claim if succeeds { result.layout.spells(request.title.wording, request.details) }
  claim if succeeds { result.is_stacked() and result.is_drawn_for(request) }

  // The title is at least half as large again as its details, and none of it is level with them.
  claim if succeeds and result.details is some(details) {
    2 * result.title.part.size >= 3 * details.part.size
      and result.title.drawing.box().bottom() <= details.drawing.y
      and details.part.ink_top - result.title.part.ink_bottom() >= 9
  }

  // There's a border just if one was asked for, and it's half the margin wide, rounded up.
  claim if succeeds { result.border?.color == request.border }
  claim if succeeds and result.border is some(border) {
    0 <= 2 * border.width - min(photo.width, photo.height) / 40 <= 1
  }

  // A gap is reported just if a pixel of the border is protected.
  claim if succeeds and result.border is some(border) {
    border.has_gap == any y in 0..photo.height {
      any x in 0..photo.width {
        border.covers(x, y, photo) and request.protected.any(area => area.contains(x, y))
      }
    }
  }

  // The border never touches the words or their shading.
  claim if succeeds and result.border is some(border) {
    result.title.is_clear_of(border, photo)
      and if result.details is some(details) { details.is_clear_of(border, photo) }
  }

  // The headline is in a free place, and no other is calmer.
  claim if succeeds { request.allows(result.layout.box, photo.width, photo.height) }
  claim if succeeds {
    every other: Rect {
      if other.width == result.layout.box.width
          and other.height == result.layout.box.height
          and request.allows(other, photo.width, photo.height) {
        busyness_in(old photo, result.layout.box) <= busyness_in(old photo, other)
      }
    }
  }

  // Its size and its line breaks are chosen by the rules in README.md and NOTES.md.
  claim if succeeds and request.title.fixed_size is some(size) { result.layout.title_size == size }
  claim if succeeds
      and Wrappings(request.title.wording, request.details, photo.height) returns wrappings
      and busyness(old photo) returns busy {
    result.layout.is_best_of(wrappings, busy, request.room(photo.width, photo.height))
      and (request.title.fixed_size is not none
        or result.layout.is_nearly_largest(
          wrappings,
          least_size(request.details),
          min(photo.width, photo.height),
          request.room(photo.width, photo.height),
        ))
  }

  // Each refusal is true.
  claim (fails :area_outside(_, _))
    == request.protected.any(area => not area.overlaps((old photo).bounds()))
  claim if fails :no_room
      and Wrappings(request.title.wording, request.details, photo.height) returns wrappings {
    every size: FontSize {
      if size >= (request.title.fixed_size else least_size(request.details)) {
        wrappings.have_no_room(size, request.room(photo.width, photo.height))
      }
    }
  }

  claim if fails :contrast_out_of_reach { request.has_hopeless_color() }
  claim if fails :no_panel_for_both {
    request.backing is :panel and request.details is not none and not request.has_hopeless_color()
  }

  // A panel is only refused if no shade would serve both parts in the place that was chosen.
  claim if fails :no_panel_for_both
      and request.room(photo.width, photo.height) returns room
      and layout.choose(old photo, room, request.title, request.details) returns some(chosen)
      and request.draw(chosen) returns drawn {
    drawn.has_no_shared_shade(old photo)
  }

  // Such an area is a slip, and whatever it was meant for would be left unprotected.
  if request.protected.first_where(area => not area.overlaps(photo.bounds())) is some(area) {
    fail :area_outside(area, photo.bounds())
  }

  room = request.room(photo.width, photo.height)
  chosen = layout.choose(photo, room, request.title, request.details) else fail :no_room
  var design = request.draw(chosen)
  design.choose_shades(request.backing, photo)
  design.paint_headline(edit photo)

  // The border comes last, so that it plays no part in choosing the place or the shade.
  border_color = request.border else return design
  inset = margin(photo.width, photo.height)
  Design { ..design, border: border.paint(edit photo, border_color, inset, request.protected) }
}

// Draws each part of the layout, with no shading yet.
fn Request.draw(self, chosen: Layout) -> Design {
  proved require chosen.box.width == box_width(chosen.title, chosen.details, chosen.title_size)
  proved require chosen.box.height == box_height(chosen.title, chosen.details, chosen.title_size)
  proved require (chosen.details is none) == (@details is none)
  proved require if chosen.details is some(under) {
    under.size_under(chosen.title_size) <= chosen.title_size
  }

  claim result.layout == chosen and result.border is none
  claim result.is_stacked() and result.is_drawn_for(self)

  upper = stacking.title_part(chosen.title, chosen.title_size, chosen.box)
  title = Shaded { part: upper, drawing: @draw_part(upper, chosen, @title.ink) }
  details: Shaded? = if chosen.details is some(under) and @details is some(wanted) {
    lower = under.part_under(upper, chosen.box)
    Shaded { part: lower, drawing: @draw_part(lower, chosen, wanted.ink) }
  } else {
    none
  }

  Design { layout: chosen, title, details }
}

fn Request.draw_part(self, part: Part, chosen: Layout, ink: Rgb) -> Drawing {
  proved require part.fits_band()
  claim is_drawn(part, result, ink, @contrast)

  letters = part.letters()

  // With no solid pixel, any contrast would count as met, and white could be painted on white.
  if not letters.rows.any(row => row.has(255)) { panic("a wording has ink") }

  // Each part has an outline of its own, but only its band of the one panel.
  stencil = @backing.around(
    letters,
    if @backing is :panel { chosen.title_size } else { part.size },
    above: part.band.y - chosen.box.y,
    below: chosen.box.bottom() - part.band.bottom(),
  )
  proof stacking.drawn_marks_are_solid(part, stencil)
  Drawing { stencil, x: part.band.x, y: part.band.y, ink, contrast: @contrast }
}

// Two parts on one panel share a shade. Otherwise each has its own.
fn Design.choose_shades(edit self, backing: Backing, photo: Picture) fails Refusal {
  claim if succeeds { @reads(photo) and @is_lightest(photo, backing) }
  claim if fails :no_panel_for_both { backing is :panel and (old self).has_no_shared_shade(photo) }

  if backing is :panel and edit @details is some(details) {
    @title.shade = shade_for([@title.drawing, details.drawing], photo)
    details.shade = @title.shade
  } else {
    @title.shade = shade_for([@title.drawing], photo)
    if edit @details is some(details) { details.shade = shade_for([details.drawing], photo) }
  }
}

// Returns the lightest shade that serves all of the drawings.
fn shade_for(drawings: [Drawing], photo: Picture) -> Shade fails Refusal {
  proved require drawings.size > 0

  // One drawing whose color can have the contrast always has a shade.
  claim if fails :no_panel_for_both { drawings.size > 1 }

  proof painting.some_shade_serves(drawings[0], photo)
  painting.lightest_shade(drawings, photo) else {
    is_each_in_reach = drawings.all(drawing => drawing.contrast.is_in_reach(drawing.ink))
    fail if is_each_in_reach { :no_panel_for_both } else { :contrast_out_of_reach }
  }
}

fn Design.paint_headline(self, edit photo: Picture) {
  proved require @border is none
  proved require if @details is some(details) { @title.drawing.box().bottom() <= details.drawing.y }
  claim @is_painted(photo, old photo, [])

  @title.drawing.paint(edit photo, @title.shade)
  if @details is some(details) { details.drawing.paint(edit photo, details.shade) }
}

// The calmest place is often a corner, where a headline would look cramped without a margin.
fn margin(width: Length, height: Length) -> Length { min(width, height) / 40 }

fn Request.room(self, width: Length, height: Length) -> Room {
  claim every box: Rect { result.is_free(box) == @allows(box, width, height) }

  inset = margin(width, height)
  frame = Rect { x: inset, y: inset, width: width - 2 * inset, height: height - 2 * inset }
  Room { frame, protected: @protected }
}
