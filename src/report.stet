// The lines that are printed about a banner that's been saved.
import ./banner { Design }
import ./painting { Shade }
import ./stencil { Backing }

pub fn lines(design: Design, backing: Backing) -> List<Text> {
  (size, box) = (design.layout.title_size, design.layout.box)
  var report: List<Text> = ["size {size} in {box}, {shading(design.title.shade, backing)}"]
  if design.details is some(details) {
    report.push("details at size {details.part.size}, {shading(details.shade, backing)}")
  }

  if design.border is some(border) {
    gap = if border.has_gap { ", with a gap at a protected area" } else { "" }
    report.push("border at width {border.width}{gap}")
  }

  report
}

fn shading(shade: Shade, backing: Backing) -> Text {
  if shade.opacity == 0 { return "no shading" }
  "{shade.tone.name} {backing.name} at opacity {shade.opacity}/255"
}
