// What the artist says when they submit a shot, and the version that it makes.
import time
import ./frames { Range }
import ./shot { Details, FrameRate, Shot }

const usual_frame_rate = 24

// A detail that's left out stays as it was.
pub data Submission {
  scene_name: Text,
  frames: Range? = none,
  changed: Changed? = none,
  frame_rate: FrameRate? = none,
  due: Due? = none,
}

pub type Changed = everything | ranges(List<Range>)
pub type Due = no_deadline | at(Moment)

pub type Refusal = needs_frames | needs_changed | outside_shot(Range) | unlisted_cut(Int)

pub Refusal is Shown {
  fn text(self) -> LogLine {
    match self {
      :needs_frames => "a new shot needs --frames, as in --frames 1-120"
      :needs_changed => "say which frames changed, as in --changed 10-20,35, or all, or none"
      :outside_shot(range) => "--changed has {range.first}-{range.last}, which isn't in the shot"
      :unlisted_cut(frame) => "--frames cuts frame {frame}, so --changed has to list it"
    }
  }
}

pub fn Changed.parse(text: Str) -> Changed? {
  match text {
    "all" => :everything
    "none" => :ranges([])
    else => :ranges(try frames.parse_ranges(text))
  }
}

// Reads a time, a length of time from now, or "none".
pub fn Due.parse(text: Str, now: Moment) -> Due? {
  if text == "none" { return :no_deadline }
  moment = time.parse(text) else (now + try time.parse_duration(text))

  // A time past the year 9999 would be saved as another.
  if time.parse(time.format(moment)) == moment { :at(moment) } else { none }
}

fn Due.moment(self) -> Moment? {
  if self is :at(moment) { moment } else { none }
}

pub fn Submission.first_version(self, id: Int) -> Shot {
  Shot.new(id, Details {
    scene_name: @scene_name,
    frames: @frames else fail Refusal.needs_frames,
    frame_rate: @frame_rate else usual_frame_rate,
    due: @due?.moment(),
  })
}

pub fn Submission.revise(self, edit target: Shot) {
  before = copy target.details
  after = Details {
    scene_name: @scene_name,
    frames: @frames else before.frames,
    frame_rate: @frame_rate else before.frame_rate,
    due: if @due is some(due) { due.moment() } else { before.due },
  }

  changed: List<Range> = match @changed else fail Refusal.needs_changed {
    :everything => [before.frames]
    :ranges(listed) => listed
  }

  // A range that misses the shot is a typo, and the frames that it meant would stay outdated.
  for range in changed {
    if not range.overlaps(before.frames) and not range.overlaps(after.frames) {
      fail Refusal.outside_shot(range)
    }
  }

  target.revise(after, changed) catch cut { fail Refusal.unlisted_cut(cut.frame) }
}
