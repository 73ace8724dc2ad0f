// Submitting a version of a shot.
part of farm

pub data Receipt { version: Version, kept: Int, discarded: Int }

pub fn Farm.submit(self, name: Name, scene: Path, submitted: Submission) -> Receipt {
  // What it stores is the shot that it loaded, less the pictures that the artist said had changed.
  claim before Farm.store(_, stored_name, stored, _) {
    stored_name == name
      and last Farm.load(_, loaded_name) returned loaded
      and loaded_name == name
      and if loaded is some(was) {
        submitted.changed is some(said) and every frame: Frame {
          stored.pictures.get(frame) == if said.has(frame) { none } else { was.pictures.get(frame) }
        }
      } else {
        stored.pictures.is_empty()
      }
  }

  // The renders of those frames are outdated, and no others.
  claim before Farm.store(_, _, stored, _) {
    if last Farm.load returned some(was) and submitted.changed is some(said) {
      every job: Job {
        if was.wants(job) { stored.wants(job) == not said.has(job.frame) }
      }
    }
  }

  // The worker never waits for a copy, which takes as long as the artist's file is big or far away.
  claim before io.copy_file(_, _) { Farm.lock never called }

  // No version is recorded until its scene has been copied and moved into the shot.
  claim before Farm.store(_, _, _, _) { io.copy_file returned _ and io.rename returned _ }
  claim if succeeds { Farm.store returned _ }

  // Nor is one recorded while an earlier submission waits, or on top of a later one.
  claim before Farm.store(_, _, stored, _) {
    last Place.is_first returned true
      and stored.details.started == submitted.started
      and if last Farm.load returned some(was) and was.details.started is some(moment) {
        any queue.join returned place { not place.was_missed_at(moment) }
      }
  }

  // Making the farm waits for the disk, so as much of that as can comes after joining the queue.
  if not io.exists(@top) { io.make_folders(@top) }
  place = queue.join("{@top}/.queues/{name}", submitted.started)
  _ = Farm.create(@top)
  _turn = @copy_in_turn(place, name, scene, submitted)

  _lock = @lock()
  previous = @load(name)
  if previous?.details.started is some(moment) and place.was_missed_at(moment) {
    fail submission.Refusal.overtaken
  }

  pictures_before = previous?.pictures.size else 0
  latest = next_version(previous, submitted)
  is_new = previous is none
  home = if is_new { @staging() } else { self }
  io.make_folders("{home.folder(name)}/scenes")
  io.rename(@incoming(), home.scene_file(name, latest))
  _ = home.store(name, latest, is_new)
  if is_new { @move_in(name) }
  kept = latest.pictures.size
  Receipt { version: latest.version, kept, discarded: pictures_before - kept }
}

// Copies the scene once the shot's earlier submissions have ended. Every shot's share the staging
// folder, so it returns the lock that keeps the others out.
fn Farm.copy_in_turn(self, place: Place, name: Str, scene: Path, submitted: Submission) -> io.Lock {
  loop {
    place.wait()
    turn = io.lock("{@top}/submit.lock")

    // A mistake is refused before the wait for the copy.
    seen = @look(name)
    if seen is none and not list_if_there(@folder(name)).is_empty() { fail @in_use(name) }
    _ = next_version(seen, submitted)

    io.remove_tree(@staging().top, durable: false)
    io.make_folders(@staging().top, durable: false)
    io.copy_file(scene, @incoming())

    // A busy disk may have made an earlier one slow to join the queue.
    if place.is_first() { return turn }
  }
}

// A new shot is made elsewhere and moved in whole, which the disk refuses if its folder has
// anything in it. So it's never mixed with the artist's files, and never left half made.
fn Farm.move_in(self, name: Str) {
  (made, folder) = (@staging().folder(name), @folder(name))
  if io.exists(folder) {
    _ = file_details.copy_permissions(io.Folder.open_to_read(folder), io.Folder.open_to_edit(made))
  }

  io.rename(made, folder) catch io.Error { reason: :not_empty | :exists, .. } { fail @in_use(name) }
}

fn Farm.in_use(self, name: Str) -> submission.Refusal { :folder_in_use("{@folder(name)}") }

inline fn next_version(take previous: Shot?, submitted: Submission) -> Shot {
  var latest = previous else return submitted.first_version(Random.below(1 << 53))
  submitted.revise(edit latest)
  latest
}
