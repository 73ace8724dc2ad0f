// How fast each computer is, and whether the artist lets the worker use it.
import json { Json }

// Double is twice as fast.
pub type Speed = Int where 1 <= it <= 1000, "has to be a whole number from 1 to 1000"

pub const standard_speed = 100

// How long a render would have taken at the standard speed.
pub fn standard_time(took: Duration, speed: Speed) -> Duration { took * speed / standard_speed }

pub data Setting { speed: Speed = standard_speed, is_on: Bool = true }

// What one command says about a computer. It keeps whatever is none.
pub data Change { speed: Speed? = none, is_on: Bool? = none }

// The computers that have been set, by name.
pub type Settings { pub readonly computers: Map<Text, Setting> = Map() }

pub Settings is Json { is_saved = true }

pub fn Settings.new() -> Settings { Settings {} }

pub fn Settings.of(self, computer: Str) -> Setting {
  claim result == (@computers.get(computer) else Setting { speed: 100, is_on: true })

  @computers.get(computer) else Setting {}
}

pub fn Settings.change(edit self, computer: Str, change: Change) {
  claim @of(computer).speed == (change.speed else (old self).of(computer).speed)
  claim @of(computer).is_on == (change.is_on else (old self).of(computer).is_on)
  claim every other: Text { other == computer or @of(other) == (old self).of(other) }

  was = @of(computer)
  @computers[computer] = Setting {
    speed: change.speed else was.speed,
    is_on: change.is_on else was.is_on,
  }
}

pub data Computer { name: Text, setting: Setting }

pub Computer is Shown {
  fn text(self) -> Text {
    "{@name}: speed {@setting.speed}, {if @setting.is_on { "on" } else { "off" }}"
  }
}
