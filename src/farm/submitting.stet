// Submitting a version of a shot. Its scene is copied to the staging folder first, and then the
// version is recorded under the farm's lock. queue.stet keeps a shot's submissions in order.
part of farm

pub data Receipt { version: Version, kept: Int, discarded: Int }

pub fn Farm.submit(self, name: Name, scene: Path, submitted: Submission) -> Receipt {
  // A first version is stored only if there was no such shot, and it has no pictures.
  claim before ShotFolder.store_first(stored_in, first) {
    stored_in.name == name
      and last ShotFolder.load(loaded_from) returned none
      and loaded_from.name == name
      and first.pictures.is_empty()
  }

  // A later one is the shot that it loaded, less the pictures that the artist said had changed.
  claim before ShotFolder.store(stored_in, stored) {
    stored_in.name == name
      and last ShotFolder.load(loaded_from) returned some(was)
      and loaded_from.name == name
      and submitted.changed is some(said)
      and every frame: Frame {
        stored.pictures.get(frame) == if said.has(frame) { none } else { was.pictures.get(frame) }
      }
  }

  // The renders of those frames are outdated, and no others.
  claim before ShotFolder.store(_, stored) {
    if last ShotFolder.load returned some(was) and submitted.changed is some(said) {
      every job: Job {
        if was.wants(job) { stored.wants(job) == not said.has(job.frame) }
      }
    }
  }

  // The worker never waits for a copy, which takes as long as the artist's file is big or far away.
  claim before io.copy_file(_, _) { Farm.lock never called }

  // No version is recorded until its scene has been copied and moved into the shot.
  claim before ShotFolder.store_first(_, _) { io.copy_file returned _ and io.rename returned _ }
  claim before ShotFolder.store(_, _) { io.copy_file returned _ and io.rename returned _ }
  claim if succeeds {
    ShotFolder.store_first returned _ or ShotFolder.store returned _
  }

  // Nor is one recorded while an earlier submission waits, or on top of a later one.
  claim before ShotFolder.store_first(_, first) {
    last Place.is_first returned true and first.details.started == submitted.started
  }

  claim before ShotFolder.store(_, stored) {
    last Place.is_first returned true
      and stored.details.started == submitted.started
      and if last ShotFolder.load returned some(was) {
        any queue.join returned place { not place.is_overtaken_by(was.details) }
      }
  }

  // Making the farm waits for the disk, so as much of that as can comes after joining the queue.
  if not io.exists(@top) { io.make_folders(@top) }
  place = queue.join(@queue_folder(name), submitted.started)
  _ = Farm.create(@top)
  _staging_lock = place.in_turn(() => @stage_scene(name, scene, submitted))

  _lock = @lock()
  previous = @folder(name).load() else return @add_shot(name, submitted)
  if place.is_overtaken_by(previous.details) { fail submission.Refusal.overtaken }
  @add_version(name, previous, submitted)
}

// Copies the scene to the staging folder, and returns the lock that keeps other submissions out.
fn Farm.stage_scene(self, name: Str, scene: Path, submitted: Submission) -> io.Lock {
  lock = @lock_staging()
  @check_submission(name, submitted)
  io.remove_tree(@staging_folder(), durable: false)
  io.make_folders(@staging_folder(), durable: false)
  io.copy_file(scene, @staged_scene())
  lock
}

// Tries the submission without saving it, so that a mistake is refused before the wait for the
// copy.
fn Farm.check_submission(self, name: Str, submitted: Submission) {
  var seen = @look(name) else {
    if not list_if_there(@folder(name).path).is_empty() { fail @in_use(name) }
    _ = submitted.first_version(0)
    return
  }

  submitted.revise(edit seen)
}

// A new shot is made elsewhere and moved in whole, which the disk refuses if its folder has
// anything in it. So it's never mixed with the artist's files, and never left half made.
fn Farm.add_shot(self, name: Str, submitted: Submission) -> Receipt {
  first = submitted.first_version(Random.below(1 << 53))
  (staged, path) = (@staged_shot(name), @folder(name).path)
  staged.move_in_scene(@staged_scene(), first)
  staged.store_first(first)
  if io.exists(path) {
    (empty, made) = (io.Folder.open_to_read(path), io.Folder.open_to_edit(staged.path))
    _ = file_details.copy_permissions(empty, made)
  }

  io.rename(staged.path, path) catch io.Error { reason: :not_empty | :exists, .. } {
    fail @in_use(name)
  }

  Receipt { version: first.version, kept: 0, discarded: 0 }
}

fn Farm.add_version(self, name: Str, take shot: Shot, submitted: Submission) -> Receipt {
  pictures_before = shot.pictures.size
  submitted.revise(edit shot)
  kept = shot.pictures.size
  folder = @folder(name)
  folder.move_in_scene(@staged_scene(), shot)
  Receipt { version: folder.store(shot).shot.version, kept, discarded: pictures_before - kept }
}

fn ShotFolder.move_in_scene(self, scene: Path, shot: Shot) {
  io.make_folders(@scenes())
  io.rename(scene, @scene_file(shot))
}

fn Farm.in_use(self, name: Str) -> submission.Refusal { :folder_in_use("{@folder(name).path}") }
