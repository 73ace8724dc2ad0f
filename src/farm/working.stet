// What the worker does to a shot's files: keeping them in order, adding a picture, and finding out
// whether one could be added.
part of farm

// Reads the shot, and puts right whatever an interrupted change left undone. Returns none if
// there's no such shot. `in_use` has the versions that are being rendered.
pub fn Farm.refresh(self, name: Str, in_use: [Version]) -> Saved? {
  claim before Farm.store(_, _, stored, _) {
    last Farm.load returned some(loaded) and identical(stored, loaded)
  }

  _lock = @lock()
  saved = @store(name, try @load(name))
  @remove_old_scenes(name, saved.shot, in_use)
  saved
}

// Removes the copies of the scene that no render will read again. A renderer may have unpacked one
// beside it, which is the renderer's to remove.
fn Farm.remove_old_scenes(self, name: Str, shot: Shot, in_use: [Version]) {
  folder: Path = "{@folder(name)}/scenes"
  for file in list_if_there(folder) {
    version = file.cut('-').0.strip_prefix("v")?.to_int() else continue
    if version >= shot.version or in_use.any(used => used == version) { continue }
    scene: Path = "{folder}/{file}"
    if io.stat_no_follow(scene)?.kind == :file { io.remove(scene, durable: false) }
  }
}

// Moves a job's picture into the shot, unless the shot no longer wants it. Then it returns none,
// and leaves the file where it is.
pub fn Farm.add_picture(self, name: Str, job: Job, took: Duration, picture: Path) -> Saved? {
  claim before io.rename(_, _) { Shot.add_picture returned true }

  // A picture that the saved shot wants is stored, unless the disk fails.
  claim if succeeds {
    last Farm.load returned loaded
      and (result is not none) == (loaded is some(was) and was.wants(job))
      and (result is none or Farm.store returned _)
  }

  // What it stores is the shot that it loaded, with this picture, which that shot wanted.
  claim before Farm.store(_, _, stored, _) {
    io.rename returned _
      and last Farm.load returned some(was)
      and was.wants(job)
      and stored.edits == was.edits
      and every frame: Frame {
        stored.pictures.get(frame)
          == if frame == job.frame {
            rough_took = was.pictures.get(frame)?.took
            Picture { quality: job.quality, version: job.version, took, rough_took }
          } else {
            was.pictures.get(frame)
          }
      }
  }

  _lock = @lock()
  var latest = try @load(name)
  if not latest.add_picture(job, took) { return none }
  folder = @picture_folder(name, job.quality)
  make_subfolder(folder)
  io.rename(picture, "{folder}/{picture_name(job.frame)}")
  @store(name, latest)
}

// Fails if a picture couldn't be added to the shot. It makes the same kinds of write, which is far
// cheaper than finding out by a render.
pub fn Farm.try_saving(self, name: Str) {
  // It leaves the record as it was.
  claim before Farm.replace_record(_, replaced, contents) {
    replaced == name
      and last Farm.record(_, read_name) returned some(was)
      and read_name == name
      and contents == was
  }

  _lock = @lock()
  record = @record(name) else return
  for quality in Quality.all {
    folder = @picture_folder(name, quality)
    make_subfolder(folder)
    io.save("{@top}/.trial", "a picture", durable: false)
    io.rename("{@top}/.trial", "{folder}/.trial", durable: false)
    io.remove("{folder}/.trial", durable: false)
  }

  if read_if_there(@playlist_file(name)) is some(list) { io.save(@playlist_file(name), list) }
  @replace_record(name, record)
}
