// A shot: its versions, and the best picture that each of its frames has. Only this module can
// change one, so the rules about which pictures are kept are all here.
import json { Json }
import time
import ./frames { Frame, Range }
import ./timings { Ratio, Sample }

pub type Version = Int where it >= 1
pub type FrameRate = Int where 1 <= it <= 1_000_000  // A playlist counts in microseconds.
pub type Quality = rough | final

// What the latest submission said about the shot as a whole.
pub data Details {
  scene_name: Text,
  frames: Range,
  frame_rate: FrameRate,
  due: Moment?,
  // When that command began, which the queue of submissions needs. An older farm didn't keep it.
  started: Moment? = none,
}

// A resubmission: the version that it made, and the frames that differ from the version before.
pub data Edit { version: Version, changed: List<Range> }

pub data Picture {
  quality: Quality,
  version: Version,  // the one that it was rendered from
  // As it would have at speed 100, like all of a shot's times. It's none if it was imported.
  took: time.Milliseconds?,
  // How long the rough picture took that this one replaced. An older farm didn't keep that.
  rough_took: time.Milliseconds? = none,
}

// An order to render one frame from one version of a shot.
pub data Job { shot_id: Int, version: Version, frame: Frame, quality: Quality }

pub type Shot {
  // Tells this shot from a removed one of the same name, whose renders may still be running.
  pub readonly id: Int,
  pub readonly details: Details,
  pub readonly version: Version = 1,
  pub readonly edits: List<Edit> = [],
  pub readonly pictures: Map<Frame, Picture> = Map(),
  // How long the latest render of each quality took, even if its picture has been discarded since.
  pub readonly latest_times: Map<Quality, time.Milliseconds> = Map(),
  // The same for the latest final render's ratio. It's none if no rough time was known then.
  pub readonly latest_ratio: Ratio? = none,
  // The finals whose files are missing. They don't count, unless those turn up.
  pub readonly missing_finals: Map<Frame, Picture> = Map(),
}
  claim every change in @edits { change.version <= @version }
  claim every frame, picture in @pictures {
    @details.frames.has(frame) and picture.version <= @version
  }

  // No picture is from before an edit that changed its frame.
  // allow(slow-guard): it's tested at each load, and a thousand edits take milliseconds.
  claim every frame, picture in @pictures {
    every change in @edits {
      if covers(change.changed, frame) { picture.version >= change.version }
    }
  }

  // The same goes for a missing final, and its frame has no other.
  // allow(slow-guard): as above.
  claim every frame, picture in @missing_finals {
    picture.quality is :final
      and @details.frames.has(frame)
      and picture.version <= @version
      and @pictures.get(frame)?.quality != :final
      and every change in @edits {
        if covers(change.changed, frame) { picture.version >= change.version }
      }
  }

  // An edit is never forgotten or rewritten, since "the last edit of a frame" is read from these.
  claim every method { @id == old @id and (old @edits).is_prefix_of(@edits) }

  // A picture is only ever added by `add_picture`, or brought back by `find_finals`.
  claim every method except [add_picture, find_finals] {
    every frame, picture in @pictures { (old @pictures).get(frame) == picture }
  }

  // A frame's final is never forgotten, with or without its file, until the frame is edited.
  claim every method {
    every frame: Frame {
      if (old self).knows_final(frame) and not @knows_final(frame) {
        @edits.size > (old @edits).size
          and @edits.last() is some(change)
          and covers(change.changed, frame)
      }
    }
  }

pub Shot is Json { is_saved = true }

// A submission would cut this frame from the shot, but doesn't say that it changed.
pub data UnlistedCut { frame: Frame }

fn covers(ranges: [Range], frame: Int) -> Bool {
  claim result == any range in ranges { range.first <= frame <= range.last }

  ranges.any(range => range.has(frame))
}

// Whether the frame has a final, counting one whose file is missing.
pub spec fn Shot.knows_final(self, frame: Frame) -> Bool {
  @pictures.get(frame)?.quality == :final or @missing_finals.has(frame)
}

pub fn Shot.new(id: Int, take details: Details) -> Shot {
  claim result.id == id and result.details == old details
  claim result.version == 1 and result.pictures.is_empty()

  Shot { id, details }
}

// Makes the next version of the shot.
pub fn Shot.revise(edit self, take details: Details, changed: [Range]) {
  // It discards the pictures in the changed ranges, and no others.
  claim if succeeds {
    every frame: Frame {
      @pictures.get(frame) == if covers(changed, frame) { none } else { (old @pictures).get(frame) }
    }
  }

  // Of the renders that are under way, it outdates those in the changed ranges, and no others.
  claim if succeeds {
    every job: Job {
      if (old self).wants(job) { @wants(job) == not covers(changed, job.frame) }
    }
  }

  claim if succeeds {
    @id == old @id and @version == old @version + 1 and @details == old details
  }

  claim if succeeds { @edits == old @edits + [Edit { version: @version, changed }] }
  claim fails == any frame in (old @details).frames.first..=(old @details).frames.last {
    not (old details).frames.has(frame) and not covers(changed, frame)
  }

  claim if fails { identical(self, old self) }

  if @details.frames.first_outside(changed + [details.frames]) is some(frame) {
    fail UnlistedCut { frame }
  }

  @pictures.retain((frame, _) => not covers(changed, frame))
  @missing_finals.retain((frame, _) => not covers(changed, frame))
  @version += 1
  @edits.push(Edit { version: @version, changed })
  @details = details
}

// Whether the frame has no picture of this quality, nor a better one.
pub fn Shot.lacks(self, frame: Frame, quality: Quality) -> Bool {
  claim result == not (@pictures.get(frame)?.quality is some(had) and Int(had) >= Int(quality))

  picture = @pictures.get(frame) else return true
  picture.quality is :rough and quality is :final
}

// Whether the job's picture would show its frame as it is in the latest version.
pub fn Shot.is_current(self, job: Job) -> Bool {
  job.shot_id == @id
    and job.version <= @version
    and @details.frames.has(job.frame)
    and not @edits.any(change => change.version > job.version and covers(change.changed, job.frame))
}

// Whether the job is still worth finishing.
pub fn Shot.wants(self, job: Job) -> Bool {
  // A render from before an edit of its frame is never wanted, nor is another shot's.
  claim if result { job.shot_id == @id and @details.frames.has(job.frame) }
  claim every change in @edits {
    if result and covers(change.changed, job.frame) { job.version >= change.version }
  }

  // A render of the latest version isn't thrown away if it would improve its frame.
  claim if job.shot_id == @id and job.version == @version and @details.frames.has(job.frame) {
    result == match @pictures.get(job.frame) {
      none => true
      some(picture) => picture.quality is :rough and job.quality is :final
    }
  }

  // Nor is one of an earlier version, as an import may be, unless its frame has been edited since.
  claim if job.shot_id == @id and job.version < @version and @details.frames.has(job.frame) {
    result
      == (@lacks(job.frame, job.quality) and every change in @edits {
        change.version <= job.version or not covers(change.changed, job.frame)
      })
  }

  @is_current(job) and @lacks(job.frame, job.quality)
}

// Keeps a finished job's picture if it's still wanted, and returns whether it was. One that was
// rendered elsewhere has no time.
pub fn Shot.add_picture(edit self, job: Job, took: Duration?) -> Bool {
  claim result == (old self).wants(job)
  claim if result {
    @pictures.get(job.frame) == Picture {
      quality: job.quality,
      version: job.version,
      took,
      rough_took: (old @pictures).get(job.frame)?.took,
    }
  }

  claim if not result { identical(self, old self) }
  claim @edits == old @edits and @version == old @version and @details == old @details
  claim every other: Frame {
    other == job.frame or @pictures.get(other) == (old @pictures).get(other)
  }

  // Nothing replaces a final picture.
  claim every frame, picture in old @pictures {
    if picture.quality is :final { @pictures.get(frame) == picture }
  }

  // Once one is kept, the frame's other renders aren't wanted, whichever version they're from.
  claim if result and job.quality is :final {
    every other: Job { other.frame != job.frame or not @wants(other) }
  }

  // A picture with no time isn't the latest render.
  claim if took is none {
    identical(self, Shot { ..old self, pictures: @pictures, missing_finals: @missing_finals })
  }

  if not @wants(job) { return false }
  if took is some(length) {
    if job.quality is :final { @latest_ratio = @ratio_of(job.frame, length) }
    @latest_times[job.quality] = length
  }

  if job.quality is :final { @missing_finals.swap_remove(job.frame) }
  rough_took = @pictures.get(job.frame)?.took
  @pictures[job.frame] = Picture { quality: job.quality, version: job.version, took, rough_took }
  true
}

fn Shot.ratio_of(self, frame: Frame, final: Duration) -> Ratio? {
  known = @rough_times()
  if known.is_empty() { none } else { Ratio { final, rough: timings.time_of_frame(known, frame) } }
}

// A frame's rough time stays known after its final picture comes.
pub fn Shot.rough_times(self) -> List<Sample<Duration>> {
  @times(picture => if picture.quality is :rough { picture.took } else { picture.rough_took })
}

pub fn Shot.final_times(self) -> List<Sample<Duration>> {
  @times(picture => if picture.quality is :final { picture.took } else { none })
}

fn Shot.times(self, time_of: fn(Picture) -> Duration?) -> List<Sample<Duration>> {
  var known =
    @pictures.filter_map((frame, picture) => Sample { frame, value: try time_of(picture) })
  known.sort_by_int(sample => sample.frame)
  known
}

// Stops counting the pictures whose files are missing, so that they're rendered again.
pub fn Shot.lose_pictures(edit self, lost: Set<Frame>) {
  claim every frame: Frame {
    @pictures.get(frame) == if lost.has(frame) { none } else { (old @pictures).get(frame) }
  }

  claim every frame: Frame { @knows_final(frame) == (old self).knows_final(frame) }
  claim identical(self, Shot { ..old self, pictures: @pictures, missing_finals: @missing_finals })

  spec was = old self
  for frame, picture in @pictures {
    invariant every done: Frame {
      @missing_finals.get(done)
        == if lost.has(done) and not _rest.has(done) and was.pictures.get(done)?.quality == :final {
          was.pictures.get(done)
        } else {
          was.missing_finals.get(done)
        }
    }

    if lost.has(frame) and picture.quality is :final { @missing_finals[frame] = picture }
  }

  @pictures.retain((frame, _) => not lost.has(frame))
}

// Counts again the missing finals whose files have turned up.
pub fn Shot.find_finals(edit self, found: Set<Frame>) {
  claim every frame: Frame {
    if found.has(frame) and (old @missing_finals).get(frame) is some(was) {
      @pictures.get(frame) is some(picture)
        and picture == Picture { ..was, rough_took: picture.rough_took }
    } else {
      @pictures.get(frame) == (old @pictures).get(frame)
    }
  }

  claim every frame: Frame { @knows_final(frame) == (old self).knows_final(frame) }
  claim identical(self, Shot { ..old self, pictures: @pictures, missing_finals: @missing_finals })

  for frame, picture in @missing_finals {
    if not found.has(frame) { continue }
    rough_took = picture.rough_took else @pictures.get(frame)?.took
    @pictures[frame] = Picture { ..picture, rough_took }
  }

  @missing_finals.retain((frame, _) => not found.has(frame))
}

pub fn Shot.is_finished(self) -> Bool {
  // Every frame has a final picture that was made since the last edit affecting it.
  claim result == every frame in @details.frames.first..=@details.frames.last {
    @pictures.get(frame) is some(picture) and picture.quality is :final and every change in @edits {
      if covers(change.changed, frame) { picture.version >= change.version }
    }
  }

  for frame in @details.frames.first..=@details.frames.last {
    if @lacks(frame, :final) { return false }
  }

  true
}
