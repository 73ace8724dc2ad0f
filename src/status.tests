import ./samples { at_100, details, new_shot, range, render }

const now = Moment.from_seconds(1_800_000_000)

test "each shot has a row, with its progress and whether it's in time" {
  var done = Shot.new(1, details(range(1, 2), now - 50h))
  render(edit done, [1, 2], :final)
  var walk = Shot.new(2, details(range(1, 48), now + 2h))
  render(edit walk, [1, 2, 3, 4, 9], :rough, 30s)
  render(edit walk, [1, 2, 3], :final, 5m)
  late = Shot.new(3, details(range(1, 3), now - 90s))
  shots = Map<Text, Shot>.of_pairs([
    ("done", done),
    ("walk", walk),
    ("late", late),
    ("new", new_shot(0, 0)),
  ])
  expect table_of(shots, at_100(2), now) == """
    SHOT     FRAMES                    FINAL  ROUGH  WORK LEFT        DUE  STATE
    done v1  ##                          2/2      0         0s   2d2h ago  finished
    walk v1  #+..:...................   3/48      2      4h06m   in 2h00m  at risk
    late v1  ...                         0/3      0    unknown  1m30s ago  late
    new v1   .                           0/1      0    unknown          -  unfinished

    """
  expect not table_of(shots, at_100(3), now).contains("at risk")
}

type Length = Int where 1 <= it <= 100

test "a finished shot's strip is full, whatever its length" (length: Length) {
  var walk = new_shot(1, length)
  for frame in 1..=length {
    expect strip(walk).bytes.last() != '#'
    render(edit walk, [frame], :final)
  }

  expect strip(walk) == "#".repeat(min(length, 24))
}
