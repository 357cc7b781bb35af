// banner PHOTO LINE... --out FILE
import cli
import io
import system
import ./banner { Design, Request }
import ./command_line { Options }
import ./formats/picture_file { Lossless }
import ./report
import ./stacking { PartRequest }
import ./wording { Wording }

// The claims of write_banner cover the whole program, since nothing else may use a file.
claim never uses files except [write_banner]

fn main() -> u8 {
  (options, format) = command_line.read() catch e { return cli.report(e) }
  design = write_banner(options, format) catch e {
    return io.report(1, "banner: {system.unquoted_line("{e}")}")
  }

  for line in report.lines(design, options.shading) { Console.print(line) }

  0
}

type WouldOverwrite {}

WouldOverwrite is Shown {
  fn text(self) -> Text { "--out is the photo itself, so choose another name" }
}

fn write_banner(options: Options, format: Lossless) -> Design {
  // Nothing is saved until the banner is made, and never over the file that was read.
  claim before io.save(_, _, _) { banner.make returned _ }
  claim before io.save(saved, _, _) { io.is_same_file(options.photo.path(), saved) returned false }
  claim never uses files except [files.read, io.save]

  // The banner is made from what was asked for.
  claim before banner.make(_, request) {
    Wording(options.lines.join("\n")) returns wording
      and request == Request {
        title: PartRequest { wording, ink: options.color, fixed_size: options.size },
        details: request.details,
        protected: options.keep,
        contrast: options.contrast,
        backing: options.shading,
        border: options.border,
      }
  }

  claim before banner.make(_, request) {
    match request.details {
      none => options.details.is_empty()
      some(details) => Wording(options.details.join("\n"), :details) returns wording
        and details == PartRequest {
          wording,
          ink: options.detail_color else options.color,
          fixed_size: options.detail_size,
        }
    }
  }

  request = Request {
    title: PartRequest {
      wording: Wording(options.lines.join("\n")),
      ink: options.color,
      fixed_size: options.size,
    },
    details: if options.details.is_empty() {
      none
    } else {
      PartRequest {
        wording: Wording(options.details.join("\n"), :details),
        ink: options.detail_color else options.color,
        fixed_size: options.detail_size,
      }
    },
    protected: options.keep,
    contrast: options.contrast,
    backing: options.shading,
    border: options.border,
  }

  (source, target) = (options.photo.path(), options.out.path())
  if io.is_same_file(source, target) { fail WouldOverwrite {} }
  var picture = picture_file.decode(io.read(source))
  design = banner.make(edit picture, request)
  io.save(target, format.encode(picture))
  design
}
