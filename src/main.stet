// roughly submit FARM SHOT SCENE [--frames RANGE] [--changed RANGES]... [--due WHEN] [--fps N]
// roughly import FARM SHOT FOLDER --version N
// roughly work FARM --renderer PROGRAM [--on COMPUTER]... [--timeout DURATION]
// roughly computer FARM NAME [--speed N] [--on | --off]
// roughly status FARM
import cli
import io
import sockets
import ./computers { Change, Computer, Speed, capacity_of, one_computer }
import ./farm { Farm, Name }
import ./frames { Range }
import ./imports
import ./shot { FrameRate, Shot, Version }
import ./submission { Changed, Due, Submission }
import ./renderer
import ./status
import ./worker

// Renders animation shots from sparse previews to full quality, and keeps every frame that an edit
// didn't touch.
type Command =
  // hand in a version of a shot
  | submit(farm: cli.File, shot: Name, scene: cli.File, Submit)
  // copy in finals made elsewhere
  | import_finals(farm: cli.File, shot: Text, folder: cli.File, Import)
  // render the shots, until it's stopped
  | work(farm: cli.File, Work)
  // set a computer's speed, or switch it on or off
  | computer(farm: cli.File, name: Name, Adjust)
  // show each shot's progress, and the computers
  | status(farm: cli.File)

data Submit {
  frames: Range?,       // the shot's frames, as in 1-120, which a new shot needs
  changed: List<Text>,  // what differs from the last version, as in 10-20,35, or all, or none
  due: Text?,           // the deadline, as in 6h or 2027-01-15T17:00:00+01:00, or none
  fps: FrameRate?,      // frames per second, 24 for a new shot
}

data Import {
  version: Version,  // the one that the pictures were rendered from, as submit printed it
}

data Work {
  renderer: cli.Setting,  // the program that's run as PROGRAM COMPUTER SCENE FRAME QUALITY OUTPUT
  on: List<Name>,         // a computer to render on, or "local" if there's none
  timeout: Timeout?,      // the time limit for one render
} where Set.of(on).size == on.size, "--on names a computer twice"

data Adjust {
  speed: Speed?,  // from 1 to 1000, where double is twice as fast, and 100 at first
  on: Bool,       // let the worker use it, as it does at first
  off: Bool,      // cancel its render, and give it no more
} where not (on and off), "--on and --off can't be given together"

type Timeout = Duration where it > 0s, "has to be more than 0s"

Command is cli.Cli { import_finals as "import" }
Import is cli.Cli { version as "--version N" }

Work is cli.Cli {
  renderer as "--renderer PROGRAM"
  on as "--on COMPUTER"
  timeout as "--timeout DURATION"
}

Adjust is cli.Cli { speed as "--speed N" }

Submit is cli.Cli {
  frames as "--frames RANGE"
  changed as "--changed RANGES"
  due as "--due WHEN"
}

// cli keeps only the last use of an option. It can refuse repeats, but only of every option, and
// its help says that a List "can be repeated".
fn times_given(option: Str) -> Int {
  words = Env.args()
  end = words.find_where(word => word == "--") else words.size
  words[..end].count(word => word.cut('=').0 == option)
}

fn Submit.submission(self, scene: cli.File) -> Submission {
  (whole, after_slash) = scene.text().cut_last('/')
  var submitted = Submission {
    scene_name: after_slash else whole,
    started: Clock.now(),
    frames: @frames,
    frame_rate: @fps,
  }

  if times_given("--frames") > 1 { fail cli.invalid("roughly", "--frames was given twice") }

  // If only the last --changed counted, the frames in the others would stay outdated.
  if not @changed.is_empty() {
    submitted.changed = Changed.parse(@changed.join(",")) else fail cli.invalid(
      "roughly",
      "--changed has to be ranges such as 10-20,35, or all, or none",
    )
  }

  if @due is some(text) {
    submitted.due = Due.parse(text, Clock.now())
      else fail cli.invalid("roughly", "--due has to be like 6h or 2027-01-15T17:00:00Z, or none")
  }

  submitted
}

// Only claims use this.
fn Submit.said_changed(self) -> Changed? { Changed.parse(@changed.join(",")) }

fn submit(top: Path, name: Name, scene: cli.File, options: Submit) -> u8 {
  // The farm is given what was typed.
  claim before Farm.submit(_, _, _, submitted) {
    submitted.frames == options.frames
      and submitted.frame_rate == options.fps
      and submitted.changed == options.said_changed()
  }

  submitted = options.submission(scene) catch e { return cli.report(e) }
  receipt = Farm.at(top).submit(name, scene.path(), submitted) catch e {
    return io.report(if e is submission.Refusal(_) { 2 } else { 1 }, "roughly: {e}")
  }

  kept = receipt.kept.with_noun("picture", "pictures")
  Console.print("{name} v{receipt.version}: kept {kept}, discarded {receipt.discarded}")
  0
}

fn import_finals(farm: Farm, name: Str, folder: Path, options: Import) -> u8 {
  claim before Farm.import_finals(_, shot_name, _, version) {
    shot_name == name and version == options.version
  }

  tally = farm.import_finals(name, folder, options.version) catch e {
    return io.report(if e is imports.Refusal(_) { 2 } else { 1 }, "roughly: {e}")
  }

  imported = tally.imported.with_noun("picture", "pictures")
  Console.print("{name} v{tally.latest}: imported {imported}, skipped {tally.skipped}")
  0
}

fn work(top: Path, options: Work) -> u8 {
  computers: List<Text> = if options.on.is_empty() {
    ["local"]
  } else {
    options.on.map(name => copy name)
  }

  setup = renderer.Setup { program: options.renderer, time_limit: options.timeout else forever }

  // A signal cancels the work, which then needs long enough to stop its renders.
  (exit_code, received) = sockets.until_signal([:int, :term, :hup], renderer.grace * 2, () => {
    worker.run(Farm.create(top), computers, setup) catch e { return io.report(1, "roughly: {e}") }
    0
  })

  if received is some(signal) { Signals.exit_with_signal(signal) }
  exit_code
}

fn set_computer(top: Path, name: Name, options: Adjust) -> u8 {
  is_on = if options.on or options.off { options.on } else { none }
  setting = Farm.create(top).set_computer(name, Change { speed: options.speed, is_on }) catch e {
    return io.report(1, "roughly: {e}")
  }

  Console.print("{Computer { name, setting }}")
  0
}

// A shot that can't be read is reported, and the others are still shown.
fn print_status(farm: Farm) -> u8 {
  var shots = Map<Text, Shot>(), exit_code: u8 = 0
  for name in farm.shot_names() {
    shots[name] = (farm.look(name) catch e {
      exit_code = io.report(1, "roughly: {e}")
      continue
    }) else continue
  }

  listed = farm.computers()
  capacity = if listed.is_empty() {
    farm.older_capacity()
  } else {
    capacity_of(listed) else one_computer
  }

  Console.print(status.table_of(shots, capacity, Clock.now()).trim_end())
  if not listed.is_empty() { Console.print("\n{status.list_of(listed, shots)}") }
  exit_code
}

fn main() -> u8 {
  command = cli.read<Command>("roughly") catch e { return cli.report(e) }
  match command {
    :submit(top, name, scene, options) => submit(top.path(), name, scene, options)
    :import_finals(top, name, folder, options) => {
      import_finals(Farm.at(top.path()), name, folder.path(), options)
    }
    :work(top, options) => work(top.path(), options)
    :computer(top, name, options) => set_computer(top.path(), name, options)
    :status(top) => print_status(Farm.at(top.path())) catch e { io.report(1, "roughly: {e}") }
  }
}
