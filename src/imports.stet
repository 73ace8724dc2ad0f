// A folder of finals that were rendered elsewhere: which files are pictures, and of which frames.
import io
import ./frames { Frame }
import ./shot { Version }

// Its frame is none if the number is too high for any shot.
pub data Found { name: Text, stat: io.Stat, frame: Frame? }

pub type Refusal =
  | unknown_shot(Text)
  | unknown_version(latest: Version)
  | same_frame(one: Text, other: Text)
  | farm_folder

pub Refusal is Shown {
  fn text(self) -> LogLine {
    match self {
      :unknown_shot(name) => "there's no shot named {name}"
      :unknown_version(latest) => "--version is past the shot's latest, which is {latest}"
      :same_frame(one, other) => "{one} and {other} are pictures of the same frame"
      :farm_folder => "an import writes to that folder, so move the pictures to another"
    }
  }
}

// The digits before .png, without leading zeros. They stay text, since there may be any number.
fn number_in(file_name: Str) -> Str? {
  stem = try file_name.strip_suffix(".png")
  var start = stem.size
  while start > 0 and stem[start - 1].is_digit() { start -= 1 }
  if start == stem.size { return none }
  while start < stem.size - 1 and stem[start] == '0' { start += 1 }
  stem[start..]
}

// Returns the pictures in a folder's listing, including those that will be skipped.
pub fn pictures_in(listing: [io.Entry]) -> List<Found> {
  var by_number = Map<Text, Found>()
  for entry in listing {
    // A Mac leaves ._0001.png beside 0001.png on other disks.
    if entry.stat.kind is not :file or entry.name.starts_with(".") { continue }
    number = number_in(entry.name) else continue
    found = Found { name: entry.name, stat: entry.stat, frame: frames.parse_frame(number) }
    if by_number.put(number, found) is some(earlier) {
      fail Refusal.same_frame(earlier.name, entry.name)
    }
  }

  by_number.values()
}
