// The folder that the artist's commands and the worker share. In shots/NAME it has:
//
//   shot.json        the record, which says which pictures are valid
//   play.ffconcat    the playlist
//   scenes/          copies of the submitted scene, which later saves can't change
//   rough/, final/   the pictures
//
// Every change takes the farm's lock and starts from the saved record. So a picture and an edit
// that arrive together are dealt with one after the other, whichever process has them.
//
// The artist drops a shot by removing its folder, which takes no lock. So only a submission makes
// a shot's folder, and only the first one makes its record.
part farm/computer_files, farm/importing

import file_details
import io
import json
import ./computers {
  Capacity, Change, Computer, Roster, Setting, Settings, one_computer, standard_speed,
}
import ./frames { Frame }
import ./imports { Found }
import ./picture_names { frame_of, picture_name }
import ./playlist
import ./queue { Place }
import ./shot { Job, Picture, Quality, Shot, Version }
import ./submission { Submission }

pub type Farm { pub readonly top: Path }

// The name of a shot or a computer, which becomes the name of a file.
pub type Name = Text
  where is_name(it), "may have only letters, digits, _, - and ., and can't begin with - or ."

pub data Receipt { version: Version, kept: Int, discarded: Int }

// A shot, and the bytes of its record, which show cheaply whether it has changed since.
pub data Saved { shot: Shot, record: List<u8> }

pub data Damaged { name: Text, cause: json.Error }  // The name is a shot's, or a file's.

pub Damaged is Shown {
  fn text(self) -> LogLine { "the record of {@name} is damaged: {@cause}" }
}

const name_bytes = ascii_set_where(c => c is 'a'..='z' | 'A'..='Z' | '0'..='9' | '_' | '-' | '.')

fn is_name(text: Str) -> Bool {
  text.get(0) is some(first)
    and first is not '-' | '.'
    and text.bytes.all(byte => byte >= 0x80 or name_bytes.has(byte))
}

pub fn Farm.at(top: Path) -> Farm { Farm { top } }

pub fn Farm.create(top: Path) -> Farm {
  io.make_folders("{top}/shots")
  Farm { top }
}

fn Farm.lock(self) -> io.Lock { io.lock("{@top}/lock") }
fn Farm.folder(self, name: Str) -> Path { "{@top}/shots/{name}" }
fn Farm.record_file(self, name: Str) -> Path { "{@folder(name)}/shot.json" }
fn Farm.playlist_file(self, name: Str) -> Path { "{@folder(name)}/play.ffconcat" }

fn Farm.picture_folder(self, name: Str, quality: Quality) -> Path {
  "{@folder(name)}/{quality.name}"
}

// The copy of the scene that the shot's latest version is rendered from.
pub fn Farm.scene_file(self, name: Str, shot: Shot) -> Path {
  "{@folder(name)}/scenes/v{shot.version}-{shot.details.scene_name}"
}

fn read_if_there(file: Path) -> List<u8>? {
  io.read(file) catch io.Error { reason: :missing | :not_folder, .. } { return none }
}

fn list_if_there(folder: Path) -> List<Text> {
  io.list_names(folder) catch io.Error { reason: :missing, .. } { [] }
}

// Some of these may have no record, such as the artist's own folders.
pub fn Farm.shot_names(self) -> List<Text> { io.list_names("{@top}/shots").filter(is_name) }

pub fn Farm.record(self, name: Str) -> List<u8>? { read_if_there(@record_file(name)) }

// Returns none if the shot hasn't been submitted. The caller holds the lock.
fn Farm.load(self, name: Str) -> Shot? {
  record = try @record(name)
  var loaded = json.decode_saved<Shot>(record) catch cause { fail Damaged { name, cause } }

  roughs = Set.of(list_if_there(@picture_folder(name, :rough)))
  finals = Set.of(list_if_there(@picture_folder(name, :final)))
  match_files(edit loaded, roughs, finals)
  loaded
}

// Takes the names in the two folders.
fn match_files(edit shot: Shot, roughs: Set<Text>, finals: Set<Text>) {
  // A final counts exactly when its file is there, and it isn't forgotten while that's missing.
  claim every frame: Frame {
    shot.knows_final(frame) == (old shot).knows_final(frame)
      and shot.lacks(frame, :final) != (shot.knows_final(frame) and finals.has(picture_name(frame)))
  }

  lose_missing(edit shot, :rough, roughs)
  lose_missing(edit shot, :final, finals)
  shot.find_finals(
    Set.of(shot.missing_finals.keys().filter(frame => finals.has(picture_name(frame))))
  )
}

// `files` has the names in that quality's folder.
fn lose_missing(edit shot: Shot, quality: Quality, files: Set<Text>) {
  // It stops counting exactly the pictures whose files aren't there.
  claim every frame, picture in (old shot).pictures {
    shot.pictures.has(frame) == (picture.quality != quality or files.has(picture_name(frame)))
  }

  claim every frame, picture in shot.pictures { (old shot).pictures.get(frame) == picture }
  claim every frame: Frame { shot.knows_final(frame) == (old shot).knows_final(frame) }

  var lost = Set<Frame>()
  for frame, picture in shot.pictures {
    invariant every done, its in shot.pictures {
      lost.has(done)
        == (not _rest.has(done) and its.quality == quality and not files.has(picture_name(done)))
    }

    if picture.quality == quality and not files.has(picture_name(frame)) { lost.add(frame) }
  }

  shot.lose_pictures(lost)
}

// The caller holds the lock. The playlist goes first and the files last, so that wherever this
// is interrupted, the playlist names no picture that's outdated or gone.
fn Farm.store(self, name: Str, take stored: Shot, is_new: Bool = false) -> Saved {
  claim if succeeds { identical(result.shot, old stored) }

  // It saves this shot's playlist and its record, and both before it removes any picture.
  claim before Farm.remove_discarded(_, _, shot, _) {
    identical(shot, old stored)
      and any save_if_different(_, contents) returned _ { contents == playlist.text(shot).bytes }
      and any Farm.save_record(_, _, contents, _) returned _ { contents == json.encode(shot).bytes }
  }

  record = json.encode(stored).into_bytes()
  save_if_different(@playlist_file(name), playlist.text(stored))
  @save_record(name, record, is_new)
  for quality in Quality.all { @remove_discarded(name, stored, quality) }
  Saved { shot: stored, record }
}

fn save_if_different(file: Path, contents: [u8]) {
  // It saves these contents, unless it has found them there.
  claim if succeeds {
    (any io.save(_, saved) returned _ { saved == contents })
      or (last read_if_there returned some(had) and had == contents and io.sync_parent returned _)
  }

  // A process that saved the same contents may have been killed before they were durable.
  if read_if_there(file) == contents { io.sync_parent(file) } else { io.save(file, contents) }
}

// Unless the shot is new, this doesn't put back a record that has been removed.
fn Farm.save_record(self, name: Str, record: [u8], is_new: Bool) {
  claim if succeeds {
    (is_new and any io.save(_, saved) returned _ { saved == record })
      or (any Farm.replace_record(_, _, saved) returned _ { saved == record })
      or (last read_if_there returned some(had) and had == record and io.sync_parent returned _)
  }

  file = @record_file(name)
  if is_new {
    io.save(file, record)
  } else if read_if_there(file) == record {
    io.sync_parent(file)
  } else {
    @replace_record(name, record)
  }
}

// Fails if there's no record to replace.
fn Farm.replace_record(self, name: Str, record: [u8]) {
  claim if succeeds {
    any io.stage(_, staged, _) returned _ { staged == record }
  }

  claim if succeeds { io.swap returned true or io.rename returned _ }

  file = @record_file(name)
  draft: Path = "{@folder(name)}/.draft"
  io.remove(draft, durable: false)
  io.stage(file, record, at: draft)
  if not io.swap(draft, file) {
    // This disk can't swap, so a removal between these two lines is missed.
    if not io.exists(file) { fail io.error(file, :missing) }
    io.rename(draft, file)
  }

  io.remove(draft, durable: false)
}

// Makes a folder if it's missing, but not the one that it's in.
fn make_subfolder(folder: Path) {
  file_details.make_folder(folder, 0x1ff) catch io.Error { reason: :exists, .. } {
    io.sync_parent(folder)
  }
}

// A rough picture stays beside its final one, since a player may still have the earlier playlist.
fn Farm.remove_discarded(self, name: Str, stored: Shot, quality: Quality) {
  // It removes no picture that the record has, nor a final that has turned up since it was loaded.
  claim before remove_picture(_, frame) {
    stored.lacks(frame, quality) and not stored.knows_final(frame)
  }

  claim never uses files except [files.read, remove_picture, io.sync]

  folder = @picture_folder(name, quality)
  discarded = list_if_there(folder)
    .filter_map(file => frame_of(file))
    .filter(frame => stored.lacks(frame, quality) and not stored.missing_finals.has(frame))
  for frame in discarded { remove_picture(folder, frame) }
  if not discarded.is_empty() { io.sync(folder) }
}

fn remove_picture(folder: Path, frame: Frame) {
  io.remove("{folder}/{picture_name(frame)}", durable: false)
}

pub fn Farm.submit(self, name: Name, scene: Path, submitted: Submission) -> Receipt {
  // What it stores is the shot that it loaded, less the pictures that the artist said had changed.
  claim before Farm.store(_, stored_name, stored, _) {
    stored_name == name
      and last Farm.load(_, loaded_name) returned loaded
      and loaded_name == name
      and if loaded is some(was) {
        submitted.changed is some(said) and every frame: Frame {
          stored.pictures.get(frame) == if said.has(frame) { none } else { was.pictures.get(frame) }
        }
      } else {
        stored.pictures.is_empty()
      }
  }

  // The renders of those frames are outdated, and no others.
  claim before Farm.store(_, _, stored, _) {
    if last Farm.load returned some(was) and submitted.changed is some(said) {
      every job: Job {
        if was.wants(job) { stored.wants(job) == not said.has(job.frame) }
      }
    }
  }

  // The worker never waits for a copy, which takes as long as the artist's file is big or far away.
  claim before io.copy_file(_, _) { Farm.lock never called }

  // No version is recorded until its scene has been copied and moved into the shot.
  claim before Farm.store(_, _, _, _) { io.copy_file returned _ and io.rename returned _ }
  claim if succeeds { Farm.store returned _ }

  // Nor is one recorded while an earlier submission waits, or on top of a later one.
  claim before Farm.store(_, _, stored, _) {
    last Place.is_first returned true
      and stored.details.started == submitted.started
      and if last Farm.load returned some(was) and was.details.started is some(moment) {
        any queue.join returned place { not place.was_missed_at(moment) }
      }
  }

  // Making the farm waits for the disk, so as much of that as can comes after joining the queue.
  if not io.exists(@top) { io.make_folders(@top) }
  place = queue.join("{@top}/.queues/{name}", submitted.started)
  _ = Farm.create(@top)
  _turn = @copy_in_turn(place, name, scene, submitted)

  _lock = @lock()
  previous = @load(name)
  if previous?.details.started is some(moment) and place.was_missed_at(moment) {
    fail submission.Refusal.overtaken
  }

  pictures_before = previous?.pictures.size else 0
  latest = next_version(previous, submitted)
  is_new = previous is none
  home = if is_new { @staging() } else { self }
  io.make_folders("{home.folder(name)}/scenes")
  io.rename(@incoming(), home.scene_file(name, latest))
  _ = home.store(name, latest, is_new)
  if is_new { @move_in(name) }
  kept = latest.pictures.size
  Receipt { version: latest.version, kept, discarded: pictures_before - kept }
}

// Where a submission keeps its copy of the scene, and makes a new shot.
fn Farm.staging(self) -> Farm { Farm.at("{@top}/.submitting") }

fn Farm.incoming(self) -> Path { "{@staging().top}/scene" }

// Copies the scene once the shot's earlier submissions have ended. Every shot's share the staging
// folder, so it returns the lock that keeps the others out.
fn Farm.copy_in_turn(self, place: Place, name: Str, scene: Path, submitted: Submission) -> io.Lock {
  loop {
    place.wait()
    turn = io.lock("{@top}/submit.lock")

    // A mistake is refused before the wait for the copy.
    seen = @look(name)
    if seen is none and not list_if_there(@folder(name)).is_empty() { fail @in_use(name) }
    _ = next_version(seen, submitted)

    io.remove_tree(@staging().top, durable: false)
    io.make_folders(@staging().top, durable: false)
    io.copy_file(scene, @incoming())

    // A busy disk may have made an earlier one slow to join the queue.
    if place.is_first() { return turn }
  }
}

// A new shot is made elsewhere and moved in whole, which the disk refuses if its folder has
// anything in it. So it's never mixed with the artist's files, and never left half made.
fn Farm.move_in(self, name: Str) {
  (made, folder) = (@staging().folder(name), @folder(name))
  if io.exists(folder) {
    _ = file_details.copy_permissions(io.Folder.open_to_read(folder), io.Folder.open_to_edit(made))
  }

  io.rename(made, folder) catch io.Error { reason: :not_empty | :exists, .. } { fail @in_use(name) }
}

fn Farm.in_use(self, name: Str) -> submission.Refusal { :folder_in_use("{@folder(name)}") }

inline fn next_version(take previous: Shot?, submitted: Submission) -> Shot {
  var latest = previous else return submitted.first_version(Random.below(1 << 53))
  submitted.revise(edit latest)
  latest
}

// Reads the shot, and puts right whatever an interrupted change left undone. Returns none if
// there's no such shot. `in_use` has the versions that are being rendered.
pub fn Farm.refresh(self, name: Str, in_use: [Version]) -> Saved? {
  claim before Farm.store(_, _, stored, _) {
    last Farm.load returned some(loaded) and identical(stored, loaded)
  }

  _lock = @lock()
  saved = @store(name, try @load(name))
  @remove_old_scenes(name, saved.shot, in_use)
  saved
}

// Moves a job's picture into the shot, unless the shot no longer wants it. Then it returns none,
// and leaves the file where it is.
pub fn Farm.add_picture(self, name: Str, job: Job, took: Duration, picture: Path) -> Saved? {
  claim before io.rename(_, _) { Shot.add_picture returned true }

  // A picture that the saved shot wants is stored, unless the disk fails.
  claim if succeeds {
    last Farm.load returned loaded
      and (result is not none) == (loaded is some(was) and was.wants(job))
      and (result is none or Farm.store returned _)
  }

  // What it stores is the shot that it loaded, with this picture, which that shot wanted.
  claim before Farm.store(_, _, stored, _) {
    io.rename returned _
      and last Farm.load returned some(was)
      and was.wants(job)
      and stored.edits == was.edits
      and every frame: Frame {
        stored.pictures.get(frame)
          == if frame == job.frame {
            rough_took = was.pictures.get(frame)?.took
            Picture { quality: job.quality, version: job.version, took, rough_took }
          } else {
            was.pictures.get(frame)
          }
      }
  }

  _lock = @lock()
  var latest = try @load(name)
  if not latest.add_picture(job, took) { return none }
  folder = @picture_folder(name, job.quality)
  make_subfolder(folder)
  io.rename(picture, "{folder}/{picture_name(job.frame)}")
  @store(name, latest)
}

// Where an import's copies wait, until they're all whole.
fn Farm.copies_folder(self) -> Path { "{@top}/.importing" }

// Fails if a picture couldn't be added to the shot. It makes the same kinds of write, which is far
// cheaper than finding out by a render.
pub fn Farm.try_saving(self, name: Str) {
  // It leaves the record as it was.
  claim before Farm.replace_record(_, replaced, contents) {
    replaced == name
      and last Farm.record(_, read_name) returned some(was)
      and read_name == name
      and contents == was
  }

  _lock = @lock()
  record = @record(name) else return
  for quality in Quality.all {
    folder = @picture_folder(name, quality)
    make_subfolder(folder)
    io.save("{@top}/.trial", "a picture", durable: false)
    io.rename("{@top}/.trial", "{folder}/.trial", durable: false)
    io.remove("{folder}/.trial", durable: false)
  }

  if read_if_there(@playlist_file(name)) is some(list) { io.save(@playlist_file(name), list) }
  @replace_record(name, record)
}

// Removes the copies of the scene that no render will read again. A renderer may have unpacked one
// beside it, which is the renderer's to remove.
fn Farm.remove_old_scenes(self, name: Str, shot: Shot, in_use: [Version]) {
  folder: Path = "{@folder(name)}/scenes"
  for file in list_if_there(folder) {
    version = file.cut('-').0.strip_prefix("v")?.to_int() else continue
    if version >= shot.version or in_use.any(used => used == version) { continue }
    scene: Path = "{folder}/{file}"
    if io.stat_no_follow(scene)?.kind == :file { io.remove(scene, durable: false) }
  }
}

// Reads a shot and changes nothing. Returns none if it hasn't been submitted.
pub fn Farm.look(self, name: Str) -> Shot? {
  _lock = io.lock("{@top}/lock", shared: true)
  @load(name)
}

// The settings change only under this lock. The worker holds it from reading them until it has
// started its renders, so none starts on a computer once the command that switched it off is done.
pub fn Farm.lock_settings(self) -> io.Lock { io.lock("{@top}/computers.lock") }
