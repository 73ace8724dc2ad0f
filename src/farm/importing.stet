// Importing finals. They're copied to a folder of their own, and moved into the shot once they're
// all whole.
part of farm

pub data Tally { latest: Version, imported: Int, skipped: Int }

// Copies in the finals in `folder`, which were rendered elsewhere from this version of the shot.
pub fn Farm.import_finals(self, name: Str, folder: Path, version: Version) -> Tally {
  // It hands in what it copied, as finals of the version that was given.
  claim before Farm.add_copies(_, added_name, jobs) {
    added_name == name
      and last Farm.copy_wanted returned copied
      and jobs == copied
      and every job in jobs { job.version == version }
  }

  // The worker never waits for a copy.
  claim before io.copy_file(_, _) { Farm.lock never called }

  // This comes before any lock, since the farm may not exist either.
  if not is_name(name) or @record(name) is none { fail imports.Refusal.unknown_shot(name) }
  if @is_written_by_import(name, folder) { fail imports.Refusal.farm_folder }
  seen = @look(name) else fail imports.Refusal.unknown_shot(name)
  if version > seen.version { fail imports.Refusal.unknown_version(seen.version) }
  pictures = imports.pictures_in(io.list(folder))

  _copies_lock = @lock_copies()
  io.remove_tree(@copies_folder(), durable: false)
  _leftovers = Leftovers { folder: @copies_folder() }
  jobs = @copy_wanted(seen, version, folder, pictures)
  (latest, imported) = @add_copies(name, jobs)
  Tally { latest, imported, skipped: pictures.size - imported }
}

fn Farm.is_written_by_import(self, name: Str, folder: Path) -> Bool {
  written: List<Path> = [@top, @copies_folder(), @folder(name).path]
    + Quality.all.map(quality => @folder(name).pictures(quality))
  written.any(ours => io.is_same_file(folder, ours))
}

// Copies that weren't used could fill the disk.
unique type Leftovers { folder: Path } cleanup remove_leftovers(folder)

fn remove_leftovers(folder: Path) {
  io.remove_tree(folder, durable: false) catch _ {}  // The next import tries again.
}

// Returns a job for each picture that it copied, as if that had been rendered here.
fn Farm.copy_wanted(
  self,
  shot: Shot,
  version: Version,
  folder: Path,
  pictures: [Found],
) -> List<Job> {
  // It copies the pictures that aren't empty and that the shot wants, and no others.
  claim if succeeds {
    every job: Job {
      result.has(job)
        == (job.version == version
          and job.quality is :final
          and shot.wants(job)
          and any found in pictures { found.frame == job.frame and found.stat.size != 0 })
    }
  }

  io.make_folders(@copies_folder())
  var jobs = List<Job>()
  for found in pictures {
    job = Job { shot_id: shot.id, version, frame: found.frame else continue, quality: :final }
    if found.stat.size == 0 or not shot.wants(job) { continue }
    original: Path = "{folder}/{found.name}"
    io.copy_file(original, @copy_of(job), durable: false)

    // One that's still being downloaded would be copied only in part.
    if io.stat(original) != found.stat { fail io.error(original, :changed) }
    jobs.push(job)
  }

  io.sync_all(jobs.map(job => @copy_of(job)))
  jobs
}

fn Farm.copy_of(self, job: Job) -> Path { "{@copies_folder()}/{picture_name(job.frame)}" }

// Moves in the copies that the shot still wants. Returns its version, and how many they were.
fn Farm.add_copies(self, name: Str, jobs: [Job]) -> (Version, Int) {
  proved require every job in jobs { job.quality is :final }
  claim before ShotFolder.store(stored_in, stored) {
    stored_in.name == name
      and last ShotFolder.load(loaded_from) returned some(was)
      and loaded_from.name == name
      and has_imported(was, jobs, stored)
  }

  claim if succeeds { ShotFolder.store returned _ }

  _lock = @lock()
  folder = @folder(name)
  var latest = folder.load() else fail imports.Refusal.unknown_shot(name)
  added = add_finals(edit latest, jobs)
  finals = folder.pictures(:final)
  make_subfolder(finals)
  for job in added {
    io.rename(@copy_of(job), "{finals}/{picture_name(job.frame)}", durable: false)
  }

  io.sync(finals)
  (folder.store(latest).shot.version, added.size)
}

// Whether the shot has gained an untimed final for each job that it wanted, and is otherwise the
// same: its version, its other pictures, its rough times and its latest times.
spec fn has_imported(was: Shot, jobs: [Job], latest: Shot) -> Bool {
  (latest.id, latest.version, latest.details) == (was.id, was.version, was.details)
    and latest.edits == was.edits
    and identical(latest.latest_times, was.latest_times)
    and latest.latest_ratio == was.latest_ratio
    and (every job in jobs { not was.wants(job) or not latest.lacks(job.frame, :final) })
    and every frame: Frame {
      latest.pictures.get(frame) == was.pictures.get(frame) or any job in jobs {
        rough_took = was.pictures.get(frame)?.took
        job.frame == frame
          and was.wants(job)
          and latest.pictures.get(frame)
            == Picture { quality: :final, version: job.version, took: none, rough_took }
      }
    }
}

// Returns the jobs whose pictures the shot took.
fn add_finals(edit shot: Shot, jobs: [Job]) -> List<Job> {
  proved require every job in jobs { job.quality is :final }
  claim has_imported(old shot, jobs, shot)

  // So no file is moved over a valid final, or in for a frame that's been edited since.
  claim every job in result { (old shot).wants(job) }

  var added = List<Job>()
  for at, job in jobs {
    invariant has_imported(old shot, jobs[..at], shot)
    invariant every done in added { (old shot).wants(done) }

    if shot.add_picture(job, none) { added.push(job) }
  }

  added
}
