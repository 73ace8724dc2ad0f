// roughly submit FARM SHOT SCENE [--frames RANGE] [--changed RANGES] [--due WHEN] [--fps N]
import cli
import io
import ./farm { Farm, Name }
import ./frames { Range }
import ./shot { FrameRate }
import ./submission { Changed, Due, Refusal, Submission }

// Renders animation shots from sparse previews to full quality, and keeps every frame that an edit
// didn't touch.
type Command =
  | submit(farm: cli.File, shot: Name, scene: cli.File, Submit)  // hand in a version of a shot

data Submit {
  frames: Range?,   // the shot's frames, as in 1-120, which a new shot needs
  changed: Text?,   // what differs from the last version, as in 10-20,35, or all, or none
  due: Text?,       // the deadline, as in 6h or 2027-01-15T17:00:00+01:00, or none
  fps: FrameRate?,  // frames per second, 24 for a new shot
}

Command is cli.Cli

Submit is cli.Cli {
  frames as "--frames RANGE"
  changed as "--changed RANGES"
  due as "--due WHEN"
}

fn Submit.submission(self, scene: cli.File) -> Submission {
  (whole, after_slash) = scene.text().cut_last('/')
  var submitted = Submission {
    scene_name: after_slash else whole,
    frames: @frames,
    frame_rate: @fps,
  }

  if @changed is some(text) {
    submitted.changed = Changed.parse(text) else fail cli.invalid(
      "roughly",
      "--changed has to be ranges such as 10-20,35, or all, or none",
    )
  }

  if @due is some(text) {
    submitted.due = Due.parse(text, Clock.now())
      else fail cli.invalid("roughly", "--due has to be like 6h or 2027-01-15T17:00:00Z, or none")
  }

  submitted
}

fn submit(top: Path, name: Name, scene: cli.File, options: Submit) -> u8 {
  submitted = options.submission(scene) catch e { return cli.report(e) }
  receipt = Farm.create(top).submit(name, scene.path(), submitted) catch e {
    return io.report(if e is Refusal(_) { 2 } else { 1 }, "roughly: {e}")
  }

  kept = receipt.kept.with_noun("picture", "pictures")
  Console.print("{name} v{receipt.version}: kept {kept}, discarded {receipt.discarded}")
  0
}

fn main() -> u8 {
  command = cli.read<Command>("roughly") catch e { return cli.report(e) }
  match command {
    :submit(top, name, scene, options) => submit(top.path(), name, scene, options)
  }
}
