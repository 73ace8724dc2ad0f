// What the worker does to a shot's files: keeping them in order, adding a picture, and finding out
// whether one could be added.
part of farm

// Reads the shot, and puts right whatever an interrupted change left undone. Returns none if
// there's no such shot. `in_use` has the versions that are being rendered.
pub fn Farm.refresh(self, name: Str, in_use: [Version]) -> Saved? {
  claim before ShotFolder.store(_, stored) {
    last ShotFolder.load returned some(loaded) and identical(stored, loaded)
  }

  _lock = @lock()
  folder = @folder(name)
  saved = folder.store(try folder.load())
  folder.remove_old_scenes(saved.shot, in_use)
  saved
}

// Removes the copies of the scene that no render will read again. A renderer may have unpacked one
// beside it, which is the renderer's to remove.
fn ShotFolder.remove_old_scenes(self, shot: Shot, in_use: [Version]) {
  folder = @scenes()
  for file in list_if_there(folder) {
    version = file.cut('-').0.strip_prefix("v")?.to_int() else continue
    if version >= shot.version or in_use.any(used => used == version) { continue }
    scene: Path = "{folder}/{file}"
    if io.stat_no_follow(scene)?.kind == :file { io.remove(scene, durable: false) }
  }
}

// Moves a job's picture into the shot, unless the shot no longer wants it. Then it returns none,
// and leaves the file where it is.
pub fn Farm.add_picture(self, name: Str, job: Job, took: Duration, picture: Path) -> Saved? {
  claim before io.rename(_, _) { Shot.add_picture returned true }

  // A picture that the saved shot wants is stored, unless the disk fails.
  claim if succeeds {
    last ShotFolder.load returned loaded
      and (result is not none) == (loaded is some(was) and was.wants(job))
      and (result is none or ShotFolder.store returned _)
  }

  // What it stores is the shot that it loaded, with this picture, which that shot wanted.
  claim before ShotFolder.store(_, stored) {
    io.rename returned _
      and last ShotFolder.load returned some(was)
      and was.wants(job)
      and stored.edits == was.edits
      and every frame: Frame {
        stored.pictures.get(frame)
          == if frame == job.frame {
            rough_took = was.pictures.get(frame)?.took
            Picture { quality: job.quality, version: job.version, took, rough_took }
          } else {
            was.pictures.get(frame)
          }
      }
  }

  _lock = @lock()
  folder = @folder(name)
  var latest = try folder.load()
  if not latest.add_picture(job, took) { return none }
  pictures = folder.pictures(job.quality)
  make_subfolder(pictures)
  io.rename(picture, "{pictures}/{picture_name(job.frame)}")
  folder.store(latest)
}

// Fails if a picture couldn't be added to the shot. It makes the same kinds of write, which is far
// cheaper than finding out by a render.
pub fn Farm.try_saving(self, name: Str) {
  // It leaves the record as it was.
  claim before ShotFolder.replace_record(replaced_in, contents) {
    replaced_in.name == name
      and last ShotFolder.record(read_from) returned some(was)
      and read_from.name == name
      and contents == was
  }

  _lock = @lock()
  folder = @folder(name)
  record = folder.record() else return
  for quality in Quality.all {
    pictures = folder.pictures(quality)
    make_subfolder(pictures)
    io.save(@trial_file(), "a picture", durable: false)
    io.rename(@trial_file(), "{pictures}/.trial", durable: false)
    io.remove("{pictures}/.trial", durable: false)
  }

  if read_if_there(folder.playlist_file()) is some(list) { io.save(folder.playlist_file(), list) }
  folder.replace_record(record)
}
