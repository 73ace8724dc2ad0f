// How fast each computer is, whether the artist lets the worker use it, and what they can do
// together.
import json { Json }

// Double is twice as fast.
pub type Speed = Int where 1 <= it <= 1000, "has to be a whole number from 1 to 1000"

pub const standard_speed = 100

// How long a render would have taken at the standard speed.
pub fn standard_time(took: Duration, speed: Speed) -> Duration { took * speed / standard_speed }

pub data Setting { speed: Speed = standard_speed, is_on: Bool = true }

// What one command says about a computer. It keeps whatever is none.
pub data Change { speed: Speed? = none, is_on: Bool? = none }

// The computers that have been set, by name.
pub type Settings { pub readonly computers: Map<Text, Setting> = Map() }

pub Settings is Json { is_saved = true }

pub fn Settings.new() -> Settings { Settings {} }

pub fn Settings.of(self, computer: Str) -> Setting {
  claim result == (@computers.get(computer) else Setting { speed: 100, is_on: true })

  @computers.get(computer) else Setting {}
}

pub fn Settings.change(edit self, computer: Str, change: Change) {
  claim @of(computer).speed == (change.speed else (old self).of(computer).speed)
  claim @of(computer).is_on == (change.is_on else (old self).of(computer).is_on)
  claim every other: Text { other == computer or @of(other) == (old self).of(other) }

  was = @of(computer)
  @computers[computer] = Setting {
    speed: change.speed else was.speed,
    is_on: change.is_on else was.is_on,
  }
}

// A worker's computers, and which of them fail at every unfinished shot. It leaves out their
// settings, since those can change while no worker is running.
pub data Roster { names: List<Text>, failing: List<Text> = [] }

pub Roster is Json { is_saved = true }

pub fn Roster.computers(self, settings: Settings) -> List<Computer> {
  @names.map(name => Computer { name, setting: settings.of(name), is_failing: @failing.has(name) })
}

pub data Computer { name: Text, setting: Setting, is_failing: Bool = false }

fn Computer.is_counted_on(self) -> Bool { @setting.is_on and not @is_failing }

pub Computer is Shown {
  fn text(self) -> Text {
    state = if not @setting.is_on { "off" } else if @is_failing { "failing" } else { "on" }
    "{@name}: speed {@setting.speed}, {state}"
  }
}

pub type TotalSpeed = Int where it >= 1

// The speeds of the computers that are counted on.
pub data Capacity { total: TotalSpeed, fastest: Speed }

// What deadlines are judged by if no computer is counted on, since one will surely come back.
pub const one_computer = Capacity { total: standard_speed, fastest: standard_speed }

// Returns none if no computer is counted on.
pub fn capacity_of(computers: [Computer]) -> Capacity? {
  claim (result is none) == every one in computers { one.is_failing or not one.setting.is_on }

  speeds = computers.filter(one => one.is_counted_on()).map(one => one.setting.speed)
  fastest = try speeds.max()
  Capacity { total: speeds.sum(speed => Int(speed)), fastest }
}

// How long they'd take over work that they can share.
pub fn Capacity.time_together(self, work: Duration) -> Duration {
  claim if work >= 0s {
    result.micros() == min(work.micros() * 100 / @total, 1 << 60)
  }

  time_at_speed(work, @total)
}

// How long the fastest would take over one render.
pub fn Capacity.time_alone(self, render: Duration) -> Duration { time_at_speed(render, @fastest) }

// How long work that's timed at the standard speed takes at this one. A time that's too long stops
// at the longest Duration, as a sum does.
fn time_at_speed(work: Duration, speed: TotalSpeed) -> Duration {
  1us * (work.micros().mul_div(standard_speed, speed, :floor) else Int.max_value())
}
