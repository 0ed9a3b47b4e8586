// laserize FRAME... --budget N --max-step N [--zones FILE] -o FILE
//
// Saves the frames in FILE, and then prints the list of sacrifices.
import cli
import cores
import io
import printf
import system
import ./fitting
import ./flipping { Flip }
import ./formats { Format }
import ./options { Options }
import ./picture { stays_out }
import ./planning { Settings }
import ./projector
import ./sacrifices
import ./svg/document
import ./tracing { Frame }
import ./zone_file
import ./zones { Zone }

// Only this many frames are in memory at once, however long the show is.
const batch_size = 64

type Converted { frame: Frame, losses: List<Text> }
type BadDrawing { message: Text }
type BadZoneFile { message: Text }

fn read_zones(given: Options) -> List<Zone> {
  file = given.zones.first() else return []
  venue = zone_file.parse(io.read_text(file.path())) catch zone_file.Mistake(mistake) {
    fail BadZoneFile { message: "{file.text()}:{mistake.line}: {mistake.message}" }
  }

  if venue.is_empty() {
    fail BadZoneFile { message: "{file.text()}: it has no zones" }
  }

  venue
}

fn convert(file: cli.File, settings: Settings, flip: Flip, pads: Bool) -> Converted {
  claim if succeeds { result.frame.projector == settings.projector }
  claim if succeeds and pads { result.frame.points.size == settings.projector.budget }
  claim if succeeds { stays_out(result.frame.points, settings.projector.zones) }

  // The frame is flipped last, so that only its signs change. Zones are places in the room, so
  // until then it keeps out of their mirror images, which the flip puts back where they belong.
  mirrored = Settings { ..settings, projector: settings.projector.flipped(flip) }
  text = io.read_text(file.path())
  found = document.read(text, mirrored.projector.zones) catch problem {
    fail BadDrawing { message: "{file.text()}:{problem.line}: {problem.message}" }
  }

  fitted = fitting.fit(found.strokes, mirrored)
  losses = sacrifices.list(found.omissions, found.cuts, fitted)
  var frame = fitted.plan.frame.flipped(flip)
  proof projector.flips_back(settings.projector, flip)
  proof picture.mirror_image_stays_out(
    frame.points, fitted.plan.frame.points, settings.projector, flip,
  )
  if pads { frame.pad() }
  Converted { frame, losses }
}

// Saves every frame or none. Returns the list of sacrifices.
fn save_show(given: Options, format: Format) -> List<Text> {
  settings = given.settings(read_zones(given))
  (pads, count) = (not given.no_padding, given.frames.size)
  var report = List<Text>(), index = 0, intact = 0
  io.save_or_print(given.out.path(), add => {
    add(format.opening())
    for batch in given.frames.chunks(batch_size) {
      for converted in cores.map(batch, file => convert(file, settings, given.flip(), pads)) {
        title = "frame {index + 1} ({given.frames[index].text()})"
        add(format.section(converted.frame, u16(index), u16(count), title, converted.losses))
        for loss in converted.losses { report.push("{title}: {loss}") }
        if converted.losses.is_empty() { intact += 1 }
        index += 1
      }
    }

    add(format.ending(u16(count)))
  })

  report.push(
    "{count.with_noun("frame", "frames")}, {(count - intact).with_commas()} with sacrifices"
  )
  report
}

fn run(given: Options) {
  format = Format.of_file(given.out.text())
    else fail cli.invalid("laserize", "--out has to end in .ild, .csv or .html")
  if given.frames.any(file => io.is_same_file(file.path(), given.out.path())) {
    fail cli.invalid("laserize", "--out is one of the frames")
  }

  if given.zones.any(file => io.is_same_file(file.path(), given.out.path())) {
    fail cli.invalid("laserize", "--out is the zone file")
  }

  for line in save_show(given, format) { Console.print(printf.replace_control_chars(line)) }
}

// --zones is only a list so that a second one can be refused, so the help mustn't invite one.
fn print_help(request: cli.Error) -> u8 {
  for line in request.help { Console.print("{line}".trim_suffix(" (can be repeated)")) }
  0
}

fn main() -> u8 {
  run(cli.read<Options>("laserize", prints_help: false)) catch failure {
    return match failure {
      BadDrawing(bad) => io.report(1, "laserize: {system.unquoted_line(bad.message)}")
      BadZoneFile(bad) => io.report(2, "laserize: {system.unquoted_line(bad.message)}")
      io.Error(error) => io.report(2, "laserize: {error}")
      cli.Error(error) => if error.reason is :help { print_help(error) } else { cli.report(error) }
    }
  }

  0
}
