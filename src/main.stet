// banner PHOTO LINE... --out FILE
import cli
import io
import system
import ./banner { Design, Request }
import ./color { Contrast, Rgb }
import ./formats/picture_file { Lossless }
import ./grid { Rect }
import ./lettering { FontSize }
import ./painting { Shade }
import ./slips { Slip }
import ./stacking { PartRequest, least_title_size }
import ./stencil { Backing }
import ./wording { Wording }

// The claims of write_banner cover the whole program, since nothing else may use a file.
claim never uses files except [write_banner]

// Puts a headline on the calmest part of a photo, with just enough shading to keep it readable.
data Options {
  photo: cli.File,                                    // a JPEG, PNG or PPM picture
  lines: Lines,                                       // the wording, with each line in quotes
  out: cli.File,                                      // the .png or .ppm file to write
  keep: List<Rect>,                                   // an area to leave untouched, in pixels
  contrast: Contrast = Contrast { hundredths: 450 },  // the least contrast, from 1 to 21
  color: Rgb = color.white,                           // the letters' color: white, black or RRGGBB
  shading: Backing = :outline,                        // the shape of any shading
  size: FontSize?,                                    // the font's size, or else it's made to fit
  details: List<Text>,                                // a smaller line to go under the LINEs
  detail_size: FontSize?,                             // the details' size, or else half of --size
  detail_color: Rgb?,                                 // the details' color, or else --color
  border: Rgb?,                                       // the color of a border along the edges
}
  where details.size > 0 or detail_size is none, "--detail-size needs a --detail",
    details.size > 0 or detail_color is none, "--detail-color needs a --detail",
    details.size == 0 or if size is some(fixed) { fixed >= least_title_size(detail_size) },
    "--size must be at least 1.5 times --detail-size, or 18 without it"

type Lines = List<Text> where it.size > 0

Options is cli.Cli {
  photo as "PHOTO",
  lines as "LINE",
  out as "-o --out FILE",
  keep as "-k --keep X,Y,W,H",
  contrast as "--contrast RATIO",
  color as "--color COLOR",
  shading as "--shading",
  size as "--size PIXELS",
  details as "-d --detail LINE",
  detail_size as "--detail-size PIXELS",
  detail_color as "--detail-color COLOR",
  border as "--border COLOR"
}

fn main() -> u8 {
  slip = slips.find(Env.args().map(argument => argument[..]))
  options = cli.read<Options>("banner") catch e {
    // A LINE that's taken for a detail can cause a misleading error, such as that there's no LINE.
    return if slip is some(:joined_detail) {
      wrong_option(Slip.joined_detail.message)
    } else {
      cli.report(e)
    }
  }

  format =
    Lossless.for_name(options.out.text()) else return wrong_option("--out must end in .png or .ppm")
  if slip is some(found) { return wrong_option(found.message) }

  design = write_banner(options, format) catch e {
    return io.report(1, "banner: {system.unquoted_line("{e}")}")
  }

  title_shading = shading(design.title.shade, options.shading)
  Console.print("size {design.layout.title_size} in {design.layout.box}, {title_shading}")
  if design.details is some(details) {
    Console.print("details at size {details.part.size}, {shading(details.shade, options.shading)}")
  }

  if design.border is some(border) {
    gap = if border.has_gap { ", with a gap at a protected area" } else { "" }
    Console.print("border at width {border.width}{gap}")
  }

  0
}

fn wrong_option(message: LogLine) -> u8 { cli.report(cli.invalid("banner", message)) }

type WouldOverwrite {}

WouldOverwrite is Shown {
  fn text(self) -> Text { "--out is the photo itself, so choose another name" }
}

fn write_banner(options: Options, format: Lossless) -> Design {
  // Nothing is saved until the banner is made, and never over the file that was read.
  claim before io.save(_, _, _) { banner.make returned _ }
  claim before io.save(saved, _, _) { io.is_same_file(options.photo.path(), saved) returned false }
  claim never uses files except [files.read, io.save]

  // The banner is made from what was asked for.
  claim before banner.make(_, request) {
    Wording(options.lines.join("\n")) returns wording
      and request == Request {
        title: PartRequest { wording, ink: options.color, fixed_size: options.size },
        details: request.details,
        protected: options.keep,
        contrast: options.contrast,
        backing: options.shading,
        border: options.border,
      }
  }

  claim before banner.make(_, request) {
    match request.details {
      none => options.details.is_empty()
      some(details) => Wording(options.details.join("\n"), :details) returns wording
        and details == PartRequest {
          wording,
          ink: options.detail_color else options.color,
          fixed_size: options.detail_size,
        }
    }
  }

  request = Request {
    title: PartRequest {
      wording: Wording(options.lines.join("\n")),
      ink: options.color,
      fixed_size: options.size,
    },
    details: if options.details.is_empty() {
      none
    } else {
      PartRequest {
        wording: Wording(options.details.join("\n"), :details),
        ink: options.detail_color else options.color,
        fixed_size: options.detail_size,
      }
    },
    protected: options.keep,
    contrast: options.contrast,
    backing: options.shading,
    border: options.border,
  }

  (source, target) = (options.photo.path(), options.out.path())
  if io.is_same_file(source, target) { fail WouldOverwrite {} }
  var picture = picture_file.decode(io.read(source))
  design = banner.make(edit picture, request)
  io.save(target, format.encode(picture))
  design
}

fn shading(shade: Shade, backing: Backing) -> Text {
  if shade.opacity == 0 { return "no shading" }
  "{shade.tone.name} {backing.name} at opacity {shade.opacity}/255"
}
