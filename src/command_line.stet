// The command's options, and the checks that a command line has to pass.
import cli
import ./color { Contrast, Rgb }
import ./formats/picture_file { Lossless }
import ./grid { Rect }
import ./lettering { FontSize }
import ./slips { detail_option, out_option }
import ./stacking { least_title_size }
import ./stencil { Backing }

// Puts a headline on the calmest part of a photo, with just enough shading to keep it readable.
pub data Options {
  photo: cli.File,                                    // a JPEG, PNG or PPM picture
  lines: Lines,                                       // the wording, with each line in quotes
  out: cli.File,                                      // the .png or .ppm file to write
  keep: List<Rect>,                                   // an area to leave untouched, in pixels
  contrast: Contrast = Contrast { hundredths: 450 },  // the least contrast, from 1 to 21
  color: Rgb = color.white,                           // the letters' color: white, black or RRGGBB
  shading: Backing = :outline,                        // the shape of any shading
  size: FontSize?,                                    // the font's size, or else it's made to fit
  details: List<Text>,                                // a smaller line to go under the LINEs
  detail_size: FontSize?,                             // the details' size, or else half of --size
  detail_color: Rgb?,                                 // the details' color, or else --color
  border: Rgb?,                                       // the color of a border along the edges
}
  where details.size > 0 or detail_size is none, "--detail-size needs a --detail",
    details.size > 0 or detail_color is none, "--detail-color needs a --detail",
    details.size == 0 or if size is some(fixed) { fixed >= least_title_size(detail_size) },
    "--size must be at least 1.5 times --detail-size, or 18 without it"

type Lines = List<Text> where it.size > 0

// slips.stet reads the raw arguments too, and takes the one after any option for its value. So if
// you add a flag, or an option with two values, teach `slips.classify` about it.
Options is cli.Cli {
  photo as "PHOTO",
  lines as "LINE",
  out as "{out_option.short} {out_option.long} FILE",
  keep as "-k --keep X,Y,W,H",
  contrast as "--contrast RATIO",
  color as "--color COLOR",
  shading as "--shading",
  size as "--size PIXELS",
  details as "{detail_option.short} {detail_option.long} LINE",
  detail_size as "--detail-size PIXELS",
  detail_color as "--detail-color COLOR",
  border as "--border COLOR"
}

// Returns the options, and the format that the output's name asks for. Only one mistake is
// reported, so the order of these checks decides which message the user gets.
pub fn read() -> (Options, Lossless) fails cli.Error {
  slip = slips.find(Env.args().map(argument => argument[..]))

  // std/cli goes first, since --help has to work whatever else is wrong, and a slip is only a
  // guess until the arguments are known to be well formed.
  options = cli.read<Options>("banner") catch e {
    fail if slip is some(cause) and cause.misleads_parser { wrong(cause.message) } else { e }
  }

  // This comes before the slips, so that `-onotice.jpg` gets the same message as `-o notice.jpg`.
  format = Lossless.for_name(options.out.text()) else fail wrong("--out must end in .png or .ppm")
  if slip is some(found) { fail wrong(found.message) }
  (options, format)
}

fn wrong(message: LogLine) -> cli.Error { cli.invalid("banner", message) }
