// What the artist says when they submit a shot, and the version that it makes.
import time
import ./frames { Frame, Range }
import ./shot { Details, FrameRate, Job, Shot }

const usual_frame_rate = 24

// A detail that's left out stays as it was.
pub data Submission {
  scene_name: Text,
  started: Moment,
  frames: Range? = none,
  changed: Changed? = none,
  frame_rate: FrameRate? = none,
  due: Due? = none,
}

pub type Changed = everything | ranges(List<Range>)
pub type Due = no_deadline | at(Moment)

pub type Refusal =
  | needs_frames
  | needs_changed
  | outside_shot(Range)
  | unlisted_cut(Int)
  | folder_in_use(Text)
  | overtaken

pub Refusal is Shown {
  fn text(self) -> LogLine {
    match self {
      :needs_frames => "a new shot needs --frames, as in --frames 1-120"
      :needs_changed => "say which frames changed, as in --changed 10-20,35, or all, or none"
      :outside_shot(range) => "--changed has {range.first}-{range.last}, which isn't in the shot"
      :unlisted_cut(frame) => "--frames cuts frame {frame}, so --changed has to list it"
      :folder_in_use(folder) => "{folder} isn't empty, so move it or give the new shot another name"
      :overtaken => "a later submission got in first, so submit its scene with this one's --changed"
    }
  }
}

// Whether the artist has said that the frame changed.
pub spec fn Changed.has(self, frame: Frame) -> Bool {
  match self {
    :everything => true
    :ranges(listed) => listed.any(range => range.has(frame))
  }
}

pub fn Changed.parse(text: Str) -> Changed? {
  claim (result is not none) == (text == "all" or text == "none" or frames.is_list_of_ranges(text))
  claim if result is some(changed) {
    every frame: Frame {
      changed.has(frame) == (text == "all" or (text != "none" and frames.lists(text, frame)))
    }
  }

  match text {
    "all" => :everything
    "none" => :ranges([])
    else => :ranges(try frames.parse_ranges(text))
  }
}

// Reads a time, a length of time from now, or "none".
pub fn Due.parse(text: Str, now: Moment) -> Due? {
  if text == "none" { return :no_deadline }
  moment = time.parse(text) else (now + try time.parse_duration(text))

  // A time past the year 9999 would be saved as another.
  if time.parse(time.format(moment)) == moment { :at(moment) } else { none }
}

fn Due.moment(self) -> Moment? {
  if self is :at(moment) { moment } else { none }
}

pub fn Submission.first_version(self, id: Int) -> Shot {
  claim fails == (@frames is none)
  claim if succeeds { result.id == id and result.pictures.is_empty() }
  claim if succeeds {
    result.details.frames == @frames
      and result.details.frame_rate == (@frame_rate else 24)
      and result.details.due == if @due is some(:at(moment)) { moment } else { none }
  }

  Shot.new(id, Details {
    scene_name: @scene_name,
    frames: @frames else fail Refusal.needs_frames,
    frame_rate: @frame_rate else usual_frame_rate,
    due: @due?.moment(),
    started: @started,
  })
}

pub fn Submission.revise(self, edit target: Shot) {
  spec was = old target
  spec old_frames = was.details.frames
  spec new_frames = @frames else old_frames

  // It discards the pictures of the frames that the artist said had changed, and no others.
  claim if succeeds and @changed is some(said) {
    every frame: Frame {
      target.pictures.get(frame) == if said.has(frame) { none } else { was.pictures.get(frame) }
    }
  }

  // It outdates the renders of those frames, and no others.
  claim if succeeds and @changed is some(said) {
    every job: Job {
      if was.wants(job) { target.wants(job) == not said.has(job.frame) }
    }
  }

  // The edit is recorded for just those frames, even the ones that are outside the shot for now.
  claim if succeeds and @changed is some(said) {
    target.edits.last() is some(change) and change.version > was.version and every frame: Frame {
      change.changed.any(range => range.has(frame)) == said.has(frame)
    }
  }

  // It's accepted if it says what changed, each range touches the shot, and each frame that it
  // cuts is listed. So `all` is never refused.
  claim succeeds == match @changed {
    none => false
    some(:everything) => true
    some(:ranges(listed)) => {
      listed.all(range => range.overlaps(old_frames) or range.overlaps(new_frames))
        and every frame in old_frames.first..=old_frames.last {
          new_frames.has(frame) or listed.any(range => range.has(frame))
        }
    }
  }

  claim if fails { identical(target, was) }

  // A detail is as it was given, or else as it was before.
  claim if succeeds {
    target.details.frames == new_frames
      and target.details.frame_rate == (@frame_rate else was.details.frame_rate)
      and target.details.due == match @due {
        none => was.details.due
        some(:no_deadline) => none
        some(:at(moment)) => moment
      }
  }

  before = copy target.details
  after = Details {
    scene_name: @scene_name,
    frames: @frames else before.frames,
    frame_rate: @frame_rate else before.frame_rate,
    due: if @due is some(due) { due.moment() } else { before.due },
    started: @started,
  }

  changed: List<Range> = match @changed else fail Refusal.needs_changed {
    // A picture of a frame that's outside the shot could be imported once the shot has grown.
    :everything => [frames.every_frame]
    :ranges(listed) => listed
  }

  // A range that misses the shot is a typo, and the frames that it meant would stay outdated.
  for range in changed {
    if not range.overlaps(before.frames) and not range.overlaps(after.frames) {
      fail Refusal.outside_shot(range)
    }
  }

  target.revise(after, changed) catch cut { fail Refusal.unlisted_cut(cut.frame) }
}
