// Why a file couldn't be read as a picture.
pub type Unreadable = unknown_format | truncated | damaged(part: Text) | unsupported(feature: Text)

pub Unreadable is Shown {
  fn text(self) -> Text {
    match self {
      :unknown_format => "the photo isn't a JPEG, PNG or binary PPM picture"
      :truncated => "the photo is cut short"
      :damaged(part) => "the photo is damaged: bad {part}"
      :unsupported(feature) => "photos with {feature} aren't supported"
    }
  }
}
