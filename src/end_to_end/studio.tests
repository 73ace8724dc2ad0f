// A simulated studio, in which the real main runs with a fake render program. All the tests in this
// folder run in one.
//
// A scene has a letter for each frame, from frame 0, and the frame's picture is that letter and its
// quality. So a test can tell whether a picture is outdated without asking the program.
import io
import sockets
import tasks
import server/scenarios { HostProcess, read_file, run_command, start_command, wait, write_file }
import ../main
import ../shot { Quality }

// How long a drawn step waits, in seconds. The longest outlasts a frame's two renders.
pub type Pause = Int where 0 <= it <= 120

// What the worker has asked a fake render program for, and the text of the scene that it named.
pub data Order { computer: Text, scene: Text, frame: Int, quality: Quality, output: Path }

// The frame's letter, in a scene that has one for each frame from frame 0.
pub fn Order.drawing(self) -> Str { @scene[@frame..@frame + 1] }

pub fn Order.write(self, picture: Str) { io.save(@output, picture, durable: false) }

fn read_order() -> Order {
  [computer, scene, frame, quality, output] = Env.args() else panic("wrong arguments")
  Order {
    computer: copy Str(computer),
    scene: io.read_text("{scene}"),
    frame: frame.to_int() else panic("the frame is a number"),
    quality: Quality.from_name(quality) else panic("it's rough or final"),
    output: "{output}",
  }
}

// Runs a test in a studio whose render program is `render`, which returns its exit code.
pub fn with_renderer(render: concurrent fn(Order) -> u8 fails io.Error, scene: fn()) {
  scenarios.run(
    main.main,
    autostart: false,
    other_programs: _ => render(read_order()) catch _ { 4 },
    scene,
  )
}

// A rough render takes 10 s, and a final one 100 s. The computer "slow" takes a hundred times as
// long, and "down" always fails. So does a frame drawn as !, and one drawn as ? writes no picture.
// One drawn as _ leaves an empty file. % fails halfway through its picture, and * is killed there.
// The computer "remote" notes where it's to write, and then hangs and ignores SIGTERM.
fn fake_renderer(order: Order) -> u8 {
  drawing = order.drawing()
  if order.computer == "down" or drawing == "!" { return io.report(3, "no luck") }
  if drawing == "?" { return 0 }
  if order.computer == "remote" {
    io.save("remote-output", "{order.output}")
    _ = sockets.receive_signals([:term], _ => tasks.sleep(1h))
  }

  order.write(if drawing == "_" { "" } else { "half a picture" })
  if drawing == "_" { return 0 }
  if drawing == "*" { Signals.exit_with_signal(:term) }
  if drawing is "%" | "*" { return 3 }

  cost = if order.quality is :rough { 10s } else { 100s }
  if tasks.sleep(if order.computer == "slow" { cost * 100 } else { cost }) is not :woke { return 4 }
  order.write("{drawing} {order.quality.name}")
  0
}

pub fn with_studio(scene: fn()) { with_renderer(fake_renderer, scene) }

pub fn submit(name: Str, drawings: Str, options: Str) {
  write_file("{name}.scene", drawings)
  expect run_command("submit farm {name} {name}.scene {options}").exit_code == 0
}

// Writes a final for each drawing, as if it had been rendered elsewhere. A space has none.
pub fn write_finals(folder: Str, drawings: Str) {
  for frame, drawing in drawings.char_list() {
    if drawing != ' ' { write_file("{folder}/take.{frame}.png", "{drawing} final") }
  }
}

// Returns what the command printed.
pub fn import_finals(name: Str, folder: Str, version: Int) -> Text {
  imported = run_command("import farm {name} {folder} --version {version}")
  expect imported.exit_code == 0
  imported.stdout
}

// Returns what the command printed.
pub fn set_computer(arguments: Str) -> Text {
  saved = run_command("computer farm {arguments}")
  expect saved.exit_code == 0
  saved.stdout
}

pub fn start_worker(options: Str) -> HostProcess {
  start_command("work farm --renderer render {options}")
}

pub fn stop_worker(worker: HostProcess) {
  worker.signal(:term)
  _ = worker.wait_for_exit(10s)
}

pub fn kill_worker(worker: HostProcess) {
  worker.signal(:kill)
  _ = worker.wait_for_exit(1s)
}

// Returns what the command printed.
pub fn status() -> Text {
  shown = run_command("status farm")
  expect shown.exit_code == 0
  shown.stdout
}

pub fn is_finished() -> Bool { status().contains("  finished") }

// What a player shows, with a letter for each frame: a capital for a final picture.
pub fn played(name: Str, frame_rate: Int = 24) -> Text {
  list = read_file("farm/shots/{name}/play.ffconcat") else return ""
  var shown = "", picture = ""
  for line in list.lines() {
    if line.strip_prefix("file ") is some(file) {
      contents =
        read_file("farm/shots/{name}/{file}") else panic("the playlist's {file} is missing")
      expect contents[2..] == file[..5]
      picture = if file.starts_with("final") {
        contents[..1].upper_ascii()
      } else {
        copy contents[..1]
      }
    } else if line.strip_prefix("duration ")?.to_float() is some(seconds) {
      frames = seconds * F64(frame_rate)
      expect (frames - frames.round()).abs() < 0.001
      shown.add(picture.repeat(frames.round().to_int() else panic("it's a duration")))
    }
  }

  shown
}

pub fn logged(worker: HostProcess, words: Str) -> Int { worker.stderr().count(words) }

// Leaves a shot of three frames, which three computers have worked on for this long, and no worker.
pub fn work_on_walk(length: Duration) {
  submit("walk", "abc", "--frames 0-2")
  worker = start_worker("--on a --on b --on c")
  wait(length)
  stop_worker(worker)
}

pub fn finish_walk() {
  work_on_walk(2m)
  expect played("walk") == "ABC"
}
