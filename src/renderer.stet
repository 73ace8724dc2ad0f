// Runs the artist's render program, once at a time for each computer.
import children
import cli
import exec { any_argument }
import io
import tasks
import ./shot { Job }

pub data Setup { program: cli.Setting, time_limit: Duration }

// How long a render has to clean up, between SIGTERM and SIGKILL.
pub const grace = 3s

// The program is missing or isn't executable, which no retry would mend.
pub data CannotRun { program: Text, reason: LogLine }

pub CannotRun is Shown {
  fn text(self) -> LogLine { "can't run {@program}: {@reason}" }
}

pub data Ended { computer: Text, output: Path, took: Duration, ending: Ending }
pub type Ending = rendered | canceled | failed(LogLine)

data Process { output: Path, started: MonotonicTime, is_canceled: Bool = false }

pub type Renderer {
  setup: Setup,
  renders_folder: Path,
  logs_folder: Path,
  commands: children.Children<Text>,
  processes: Map<Text, Process> = Map(),
}

pub fn Renderer.new(setup: Setup, renders_folder: Path, logs_folder: Path) -> Renderer {
  io.remove_tree(renders_folder)
  Renderer { setup, renders_folder, logs_folder, commands: children.Children<Text>.new(0) }
}

fn Renderer.log_file(self, computer: Str) -> Path { "{@logs_folder}/{computer}.log" }

pub fn Renderer.start(edit self, computer: Str, scene: Path, job: Job) {
  io.make_folders(@renders_folder)
  io.make_folders(@logs_folder)

  // Another computer may carry on with a render after it's canceled here, even after a restart, so
  // no two renders may share a file.
  output: Path = "{@renders_folder}/{Random.below(1 << 62).hex(16)}.png"
  options = exec.Start {
    output: :file(@log_file(computer), :truncate),
    error: :same_as_output,
    group: :tree(0s),  // The program is often a script, and what it starts has to stop with it.
    overrides: exec.any_environment(),
  }

  (on, quality) = (any_argument(computer), any_argument(job.quality.name))
  started = exec.start(
    "{@setup.program.setting()} {on} {any_argument(scene)} {job.frame} {quality} {any_argument(output)}",
    options,
  )

  if not @commands.add(computer, started, @setup.time_limit, exec.StopOptions { grace }) {
    panic("the schedule gives a computer one render at a time")
  }

  @processes[computer] = Process { output, started: Clock.monotonic() }
}

// Begins to stop the computer's render, unless it has already.
pub fn Renderer.cancel(edit self, computer: Str) {
  if not replace(edit @processes[computer].is_canceled, true) { @commands.stop(computer) }
}

pub fn Renderer.stop_all(edit self) { @commands.stop_all() }

// Waits until a render ends or the time is up, and returns those that have ended.
pub fn Renderer.wait(edit self, limit: Duration) -> List<Ended> {
  tasks.limit_waits(limit, () => @commands.wait())
  steady = Clock.monotonic()
  var all_ended = List<Ended>()
  while @commands.next() is some(event) {
    :exited(computer, result) = event else continue
    Process { output, started, .. } = @processes.swap_remove(computer) else panic("it was started")
    ending = @ending(result.status, output)
    all_ended.push(Ended { computer, output, took: steady - started, ending })
  }

  all_ended
}

fn Renderer.ending(self, status: exec.ExitStatus, output: Path) -> Ending {
  program = @setup.program.text()
  match status {
    :exited(0) => check_picture(output)
    :exited(code) => :failed("exit code {code}")
    :killed(signal) => :failed("killed by signal {signal}")
    :timed_out => :failed("it took too long")
    :needs_terminal => :failed("it needed the terminal")
    :too_large => panic("its output goes to a file, with no limit")
    :canceled => :canceled
    :not_runnable => fail CannotRun { program, reason: "it isn't a program" }
    :failed(cause) if cause is :missing | :denied => fail CannotRun { program, reason: "{cause}" }
    :failed(cause) => :failed("it didn't start: {cause}")
  }
}

fn check_picture(output: Path) -> Ending {
  found = io.stat_no_follow(output) catch e { return :failed("{e}") }
  if found is some(file) and file.kind is :file and file.size > 0 { return :rendered }
  :failed("it wrote no picture")
}

// Removes what's left of a render. What a failed one printed is kept until the next failure.
pub fn Renderer.clean_up(self, ended: Ended) {
  io.remove(ended.output, durable: false)
  if ended.ending is :failed(_) {
    io.rename(@log_file(ended.computer), "{@logs_folder}/{ended.computer}.failed", durable: false)
  }
}
