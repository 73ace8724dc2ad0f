// Shots and computers for the other tests to start from.
import ./computers { Capacity }
import ./frames { Frame, Range }
import ./shot { Details, Job, Quality, Shot }

pub fn range(first: Frame, last: Frame) -> Range { Range { first, last } }

pub fn details(frames: Range, due: Moment? = none) -> Details {
  Details { scene_name: "walk.blend", frames, frame_rate: 25, due }
}

pub fn new_shot(first: Frame, last: Frame) -> Shot { Shot.new(1, details(range(first, last))) }

pub fn job_for(shot: Shot, frame: Frame, quality: Quality) -> Job {
  Job { shot_id: shot.id, version: shot.version, frame, quality }
}

pub fn render(edit target: Shot, numbers: [Frame], quality: Quality, took: Duration? = 1s) {
  for frame in numbers {
    expect target.add_picture(job_for(target, frame, quality), took)
  }
}

// A shot whose finals, from frame 1, are all that's left.
pub fn previewed(last: Frame, due: Moment? = none, rough_took: Duration = 1s) -> Shot {
  var made = Shot.new(2, details(range(1, last), due))
  for frame in 1..=last { render(edit made, [frame], :rough, rough_took) }
  made
}

pub fn at_100(computers: Int) -> Capacity { Capacity { total: computers * 100, fastest: 100 } }
