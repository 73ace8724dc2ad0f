// Frame numbers, and the ranges of them that the artist writes, as in 10-20,35.

pub type Frame = Int where 0 <= it < 1 << 32

// Both ends are included.
pub data Range { first: Frame, last: Frame } where first <= last

pub const every_frame = Range { first: 0, last: (1 << 32) - 1 }

pub Range is Shown {
  fn text(self) -> Text {
    if @first == @last { "{@first}" } else { "{@first}-{@last}" }
  }
}

pub Range is FromText {
  misfit = "must be a frame such as 35, or a rising range such as 10-20"

  fn read(text: Str) -> Range? {
    claim (result is not none) == is_range(text)
    claim if result is some(range) { ends_of(text) == (Int(range.first), Int(range.last)) }

    (start, end) = text.cut('-')
    first = try parse_frame(start)
    last = try parse_frame(end else start)
    if first <= last { Range { first, last } } else { none }
  }
}

pub fn parse_frame(text: Str) -> Frame? { Frame.of(try text.parse_digits(10)) }

// The numbers on each side of the dash. A number by itself is both ends.
spec fn ends_of(written: [u8]) -> (Int, Int)? {
  dash = written.find('-') else return (try written.parse_digits(10), try written.parse_digits(10))
  (try written[..dash].parse_digits(10), try written[dash + 1..].parse_digits(10))
}

spec fn is_range(written: [u8]) -> Bool {
  ends_of(written) is some((first, last)) and first <= last < 1 << 32
}

pub spec fn is_list_of_ranges(written: [u8]) -> Bool {
  every part in written.parts(',') { is_range(part) }
}

// Whether a list such as 10-20,35 takes in the frame.
pub spec fn lists(written: [u8], frame: Int) -> Bool {
  any part in written.parts(',') {
    ends_of(part) is some((first, last)) and first <= frame <= last
  }
}

// Reads ranges that are separated by commas. They may overlap, and be in any order.
pub fn parse_ranges(text: Str) -> List<Range>? {
  claim (result is not none) == is_list_of_ranges(text)

  // The ranges have every frame that was typed, and no other.
  claim if result is some(found) {
    every frame: Frame { found.any(range => range.has(frame)) == lists(text, frame) }
  }

  spec parts = text.bytes.parts(',')
  var ranges = List<Range>()
  for part in text.split(',') {
    invariant ranges.size <= parts.size and _rest.remaining() == parts[ranges.size..]
    invariant every at, range in ranges {
      ends_of(parts[at]) == (Int(range.first), Int(range.last))
    }

    ranges.push(try Range.read(part))
  }

  ranges
}

pub fn Range.size(self) -> Int { @last - @first + 1 }

pub fn Range.has(self, frame: Int) -> Bool { @first <= frame <= @last }

pub fn Range.overlaps(self, other: Range) -> Bool {
  claim result == (max(@first, other.first) <= min(@last, other.last))

  @first <= other.last and other.first <= @last
}

// Returns the first frame of this range that's in none of the others. It steps over a range at a
// time, so it doesn't matter how long they are.
pub fn Range.first_outside(self, others: [Range]) -> Frame? {
  claim if result is some(found) { @has(found) and not others.any(other => other.has(found)) }
  claim if result is none {
    every frame in @first..=@last { others.any(other => other.has(frame)) }
  }

  var next = @first
  while others.first_where(other => other.has(next)) is some(covering) {
    if covering.last >= @last { return none }
    next = covering.last + 1
  }

  next
}
