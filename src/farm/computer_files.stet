// The farm's files about computers: the artist's settings, and the last worker's roster.
part of farm

pub fn Farm.settings(self) -> Settings {
  saved = read_if_there(@settings_file()) else return Settings.new()
  json.decode_saved<Settings>(saved) catch cause { fail Damaged { name: "computers.json", cause } }
}

fn Farm.save_settings(self, settings: Settings) {
  save_if_different(@settings_file(), json.encode(settings))
}

// Returns the computer's setting as it's now saved.
pub fn Farm.set_computer(self, name: Name, change: Change) -> Setting {
  // It saves the settings that it read, and no computer's changes but as it's told to.
  claim before Farm.save_settings(_, saved) {
    last Farm.settings returned was
      and saved.of(name).speed == (change.speed else was.of(name).speed)
      and saved.of(name).is_on == (change.is_on else was.of(name).is_on)
      and every other: Text { other == name or saved.of(other) == was.of(other) }
  }

  claim if succeeds {
    last Farm.save_settings(_, saved) returned _ and result == saved.of(name)
  }

  _lock = @lock_settings()
  var latest = @settings()
  latest.change(name, change)
  @save_settings(latest)
  latest.of(name)
}

// The worker notes which computers it has, so that status judges deadlines as it does.
pub fn Farm.save_roster(self, roster: Roster) {
  save_if_different(@roster_file(), json.encode(roster))
}

// The last worker's computers, or those that have been set if no worker has noted its own.
pub fn Farm.computers(self) -> List<Computer> {
  settings = @settings()
  roster = if read_if_there(@roster_file()) is some(saved) {
    json.decode_saved<Roster>(saved) catch cause { fail Damaged { name: "roster.json", cause } }
  } else {
    Roster { names: settings.computers.keys() }
  }

  roster.computers(settings)
}

// An older worker noted only how many computers it counted on. Before any has run, it's one.
pub fn Farm.older_capacity(self) -> Capacity {
  file = @capacity_file()
  saved = read_if_there(file) else return one_computer
  if saved.trim().to_int()?.checked_mul(standard_speed) is some(total) and total >= 1 {
    return Capacity { total, fastest: standard_speed }
  }

  fail io.error(file, :invalid)
}
