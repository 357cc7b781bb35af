// Why a file couldn't be read as a picture.
pub type Unreadable = unknown_format | truncated | damaged(part: Text) | unsupported(feature: Text)

pub Unreadable is Shown {
  fn text(self) -> Text {
    match self {
      :unknown_format => "it isn't a JPEG, PNG or binary PPM picture"
      :truncated => "the picture is cut short"
      :damaged(part) => "the picture is damaged: bad {part}"
      :unsupported(feature) => "pictures with {feature} aren't supported"
    }
  }
}
