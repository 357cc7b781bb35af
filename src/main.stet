// banner PHOTO LINE... --out FILE
import cli
import io
import system
import ./banner { Design, Request }
import ./color { Contrast, Rgb }
import ./formats/picture_file { Lossless }
import ./grid { Rect }
import ./lettering { FontSize }
import ./stencil { Backing }
import ./wording { Wording }

// The claims of write_banner cover the whole program, since nothing else may use a file.
claim never uses files except [write_banner]

// Puts a headline on the calmest part of a photo, with just enough shading to keep it readable.
data Options {
  photo: cli.File,                                    // a JPEG, PNG or PPM picture
  lines: Lines,                                       // the wording, with each line in quotes
  out: cli.File,                                      // the .png or .ppm file to write
  keep: List<Rect>,                                   // an area to leave untouched, in pixels
  contrast: Contrast = Contrast { hundredths: 450 },  // the least contrast, from 1 to 21
  color: Rgb = color.white,                           // the letters' color: white, black or RRGGBB
  shading: Backing = :outline,                        // the shape of any shading
  size: FontSize?,                                    // the font's size, or else it's made to fit
}

type Lines = List<Text> where it.size > 0

Options is cli.Cli {
  photo as "PHOTO",
  lines as "LINE",
  out as "-o --out FILE",
  keep as "-k --keep X,Y,W,H",
  contrast as "--contrast RATIO",
  color as "--color COLOR",
  shading as "--shading",
  size as "--size PIXELS"
}

fn main() -> u8 {
  options = cli.read<Options>("banner") catch e { return cli.report(e) }
  format = Lossless.for_name(options.out.text())
    else return cli.report(cli.invalid("banner", "--out must end in .png or .ppm"))

  design = write_banner(options, format) catch e {
    return io.report(1, "banner: {system.unquoted_line("{e}")}")
  }

  Console.print(summary(design, options.shading))
  0
}

type WouldOverwrite {}

WouldOverwrite is Shown {
  fn text(self) -> Text { "--out is the photo itself, so choose another name" }
}

fn write_banner(options: Options, format: Lossless) -> Design {
  // Nothing is saved until the banner is made, and never over the file that was read.
  claim before io.save(_, _, _) { banner.make returned _ }
  claim before io.save(saved, _, _) { io.is_same_file(options.photo.path(), saved) returned false }
  claim never uses files except [files.read, io.save]

  // The banner is made from what was asked for.
  claim before banner.make(_, request) {
    Wording(options.lines.join("\n")) returns wording
      and request == Request {
        wording,
        protected: options.keep,
        ink: options.color,
        contrast: options.contrast,
        backing: options.shading,
        size: options.size,
      }
  }

  request = Request {
    wording: Wording(options.lines.join("\n")),
    protected: options.keep,
    ink: options.color,
    contrast: options.contrast,
    backing: options.shading,
    size: options.size,
  }

  (source, target) = (options.photo.path(), options.out.path())
  if io.is_same_file(source, target) { fail WouldOverwrite {} }
  var picture = picture_file.decode(io.read(source))
  design = banner.make(edit picture, request)
  io.save(target, format.encode(picture))
  design
}

fn summary(design: Design, backing: Backing) -> Text {
  shade = design.title.shade
  shading = if shade.opacity == 0 {
    "no shading"
  } else {
    "{shade.tone.name} {backing.name} at opacity {shade.opacity}/255"
  }

  "size {design.layout.size} in {design.layout.box}, {shading}"
}
