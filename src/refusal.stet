// The reasons that a request can't be met on a photo, and what the user is told.
import ./grid { Rect }

pub type Refusal =
  | area_outside(area: Rect, photo: Rect)
  | no_room
  | contrast_out_of_reach
  | no_panel_for_both

pub Refusal is Shown {
  fn text(self) -> Text {
    match self {
      :area_outside(area, photo) => {
        "the protected area {area} covers none of the {photo.width}x{photo.height} photo"
      }
      :no_room => "there's no room: use fewer words, a smaller size or smaller protected areas"
      :contrast_out_of_reach => {
        "no shading gives that contrast: ask for less, or use a color nearer to white or black"
      }
      :no_panel_for_both => "no panel gives both colors that contrast: try --shading outline"
    }
  }
}
