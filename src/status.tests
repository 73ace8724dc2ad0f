import ./computers { Setting, Speed }
import ./samples { at_100, details, new_shot, previewed, range, render }

const now = Moment.from_seconds(1_800_000_000)

test "each shot has a row, with its progress and whether it's in time" {
  var done = Shot.new(1, details(range(1, 2), now - 50h))
  render(edit done, [1, 2], :final)
  var walk = Shot.new(2, details(range(1, 48), now + 2h))
  render(edit walk, [1, 2, 3, 4, 9], :rough, 30s)
  render(edit walk, [1, 2, 3], :final, 5m)
  late = Shot.new(3, details(range(1, 3), now - 90s))
  shots = Map<Text, Shot>.of_pairs([
    ("done", done),
    ("walk", walk),
    ("late", late),
    ("new", new_shot(0, 0)),
  ])
  expect table_of(shots, at_100(2), now) == """
    SHOT     FRAMES                    FINAL  ROUGH  WORK LEFT        DUE  STATE
    done v1  ##                          2/2      0         0s   2d2h ago  finished
    walk v1  #+..:...................   3/48      2      4h06m   in 2h00m  at risk
    late v1  ...                         0/3      0    unknown  1m30s ago  late
    new v1   .                           0/1      0    unknown          -  unfinished

    """
  expect not table_of(shots, at_100(3), now).contains("at risk")
}

type Length = Int where 1 <= it <= 100

test "a finished shot's strip is full, whatever its length" (length: Length) {
  var walk = new_shot(1, length)
  for frame in 1..=length {
    expect strip(walk).bytes.last() != '#'
    render(edit walk, [frame], :final)
  }

  expect strip(walk) == "#".repeat(min(length, 24))
}

fn computer(name: Str, speed: Speed, is_on: Bool = true, is_failing: Bool = false) -> Computer {
  Computer { name, setting: Setting { speed, is_on }, is_failing }
}

// Each shot has finals of 10 m left, as many as it's given.
fn unfinished_shots(counts: [Length]) -> Map<Text, Shot> {
  var shots = Map<Text, Shot>()
  for at, count in counts {
    var made = previewed(count + 1, rough_took: 1m)
    render(edit made, [count + 1], :final, 10m)
    shots["shot {at}"] = made
  }

  shots
}

test "computers are listed by name, and only those that are counted on share the work" {
  computers = [
    computer("tower", 150),
    computer("old", 900, is_failing: true),
    computer("spare", 900, is_on: false, is_failing: each(true, false)),
    computer("laptop", 50),
  ]

  expect list_of(computers, unfinished_shots([20, 5])) == """
    laptop: speed 50, on
    old: speed 900, failing
    spare: speed 900, off
    tower: speed 150, on
    all done in 2h05m
    """

  // The last render can't be shared.
  expect list_of(computers, unfinished_shots([1])).ends_with("all done in 6m40s")
}

test "the time is unknown with an untimed shot or no computer, and left out when all is done" {
  var shots = unfinished_shots([1])
  for idle in [computer("a", 100, is_on: false), computer("a", 100, is_failing: true)] {
    expect list_of([idle], shots).ends_with("\nall done in unknown time")
  }

  shots["new"] = new_shot(1, 1)
  expect list_of([computer("a", 100)], shots) == "a: speed 100, on\nall done in unknown time"
  for _, edit shot in shots { render(edit shot, [1], :final) }
  expect list_of([computer("a", 100)], shots) == "a: speed 100, on"
}
