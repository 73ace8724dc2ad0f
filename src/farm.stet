// The folder that the artist's commands and the worker share. In shots/NAME it has:
//
//   shot.json        the record, which says which pictures are valid
//   play.ffconcat    the playlist
//   scenes/          copies of the submitted scene, which later saves can't change
//   rough/, final/   the pictures
//
// Every change takes the farm's lock and starts from the saved record. So a picture and an edit
// that arrive together are dealt with one after the other, whichever process has them.
//
// The artist drops a shot by removing its folder, which takes no lock. So only a submission makes
// a shot's folder, and only the first one makes its record.
part farm/computer_files, farm/importing, farm/submitting, farm/working

import file_details
import io
import json
import ./computers {
  Capacity, Change, Computer, Roster, Setting, Settings, one_computer, standard_speed,
}
import ./frames { Frame }
import ./imports { Found }
import ./picture_names { frame_of, picture_name }
import ./playlist
import ./queue { Place }
import ./shot { Job, Picture, Quality, Shot, Version }
import ./submission { Submission }

pub type Farm { pub readonly top: Path }

// The name of a shot or a computer, which becomes the name of a file.
pub type Name = Text
  where is_name(it), "may have only letters, digits, _, - and ., and can't begin with - or ."

// A shot, and the bytes of its record, which show cheaply whether it has changed since.
pub data Saved { shot: Shot, record: List<u8> }

pub data Damaged { name: Text, cause: json.Error }  // The name is a shot's, or a file's.

pub Damaged is Shown {
  fn text(self) -> LogLine { "the record of {@name} is damaged: {@cause}" }
}

const name_bytes = ascii_set_where(c => c is 'a'..='z' | 'A'..='Z' | '0'..='9' | '_' | '-' | '.')

fn is_name(text: Str) -> Bool {
  text.get(0) is some(first)
    and first is not '-' | '.'
    and text.bytes.all(byte => byte >= 0x80 or name_bytes.has(byte))
}

pub fn Farm.at(top: Path) -> Farm { Farm { top } }

pub fn Farm.create(top: Path) -> Farm {
  io.make_folders("{top}/shots")
  Farm { top }
}

fn Farm.lock(self) -> io.Lock { io.lock("{@top}/lock") }
fn Farm.folder(self, name: Str) -> Path { "{@top}/shots/{name}" }
fn Farm.record_file(self, name: Str) -> Path { "{@folder(name)}/shot.json" }
fn Farm.playlist_file(self, name: Str) -> Path { "{@folder(name)}/play.ffconcat" }

fn Farm.picture_folder(self, name: Str, quality: Quality) -> Path {
  "{@folder(name)}/{quality.name}"
}

// The copy of the scene that the shot's latest version is rendered from.
pub fn Farm.scene_file(self, name: Str, shot: Shot) -> Path {
  "{@folder(name)}/scenes/v{shot.version}-{shot.details.scene_name}"
}

fn read_if_there(file: Path) -> List<u8>? {
  io.read(file) catch io.Error { reason: :missing | :not_folder, .. } { return none }
}

fn list_if_there(folder: Path) -> List<Text> {
  io.list_names(folder) catch io.Error { reason: :missing, .. } { [] }
}

// Some of these may have no record, such as the artist's own folders.
pub fn Farm.shot_names(self) -> List<Text> { io.list_names("{@top}/shots").filter(is_name) }

pub fn Farm.record(self, name: Str) -> List<u8>? { read_if_there(@record_file(name)) }

// Returns none if the shot hasn't been submitted. The caller holds the lock.
fn Farm.load(self, name: Str) -> Shot? {
  record = try @record(name)
  var loaded = json.decode_saved<Shot>(record) catch cause { fail Damaged { name, cause } }

  roughs = Set.of(list_if_there(@picture_folder(name, :rough)))
  finals = Set.of(list_if_there(@picture_folder(name, :final)))
  match_files(edit loaded, roughs, finals)
  loaded
}

// Takes the names in the two folders.
fn match_files(edit shot: Shot, roughs: Set<Text>, finals: Set<Text>) {
  // A final counts exactly when its file is there, and it isn't forgotten while that's missing.
  claim every frame: Frame {
    shot.knows_final(frame) == (old shot).knows_final(frame)
      and shot.lacks(frame, :final) != (shot.knows_final(frame) and finals.has(picture_name(frame)))
  }

  lose_missing(edit shot, :rough, roughs)
  lose_missing(edit shot, :final, finals)
  shot.find_finals(
    Set.of(shot.missing_finals.keys().filter(frame => finals.has(picture_name(frame))))
  )
}

// `files` has the names in that quality's folder.
fn lose_missing(edit shot: Shot, quality: Quality, files: Set<Text>) {
  // It stops counting exactly the pictures whose files aren't there.
  claim every frame, picture in (old shot).pictures {
    shot.pictures.has(frame) == (picture.quality != quality or files.has(picture_name(frame)))
  }

  claim every frame, picture in shot.pictures { (old shot).pictures.get(frame) == picture }
  claim every frame: Frame { shot.knows_final(frame) == (old shot).knows_final(frame) }

  var lost = Set<Frame>()
  for frame, picture in shot.pictures {
    invariant every done, its in shot.pictures {
      lost.has(done)
        == (not _rest.has(done) and its.quality == quality and not files.has(picture_name(done)))
    }

    if picture.quality == quality and not files.has(picture_name(frame)) { lost.add(frame) }
  }

  shot.lose_pictures(lost)
}

// The caller holds the lock. The playlist goes first and the files last, so that wherever this
// is interrupted, the playlist names no picture that's outdated or gone.
fn Farm.store(self, name: Str, take stored: Shot, is_new: Bool = false) -> Saved {
  claim if succeeds { identical(result.shot, old stored) }

  // It saves this shot's playlist and its record, and both before it removes any picture.
  claim before Farm.remove_discarded(_, _, shot, _) {
    identical(shot, old stored)
      and any save_if_different(_, contents) returned _ { contents == playlist.text(shot).bytes }
      and any Farm.save_record(_, _, contents, _) returned _ { contents == json.encode(shot).bytes }
  }

  record = json.encode(stored).into_bytes()
  save_if_different(@playlist_file(name), playlist.text(stored))
  @save_record(name, record, is_new)
  for quality in Quality.all { @remove_discarded(name, stored, quality) }
  Saved { shot: stored, record }
}

fn save_if_different(file: Path, contents: [u8]) {
  // It saves these contents, unless it has found them there.
  claim if succeeds {
    (any io.save(_, saved) returned _ { saved == contents })
      or (last read_if_there returned some(had) and had == contents and io.sync_parent returned _)
  }

  // A process that saved the same contents may have been killed before they were durable.
  if read_if_there(file) == contents { io.sync_parent(file) } else { io.save(file, contents) }
}

// Unless the shot is new, this doesn't put back a record that has been removed.
fn Farm.save_record(self, name: Str, record: [u8], is_new: Bool) {
  claim if succeeds {
    (is_new and any io.save(_, saved) returned _ { saved == record })
      or (any Farm.replace_record(_, _, saved) returned _ { saved == record })
      or (last read_if_there returned some(had) and had == record and io.sync_parent returned _)
  }

  file = @record_file(name)
  if is_new {
    io.save(file, record)
  } else if read_if_there(file) == record {
    io.sync_parent(file)
  } else {
    @replace_record(name, record)
  }
}

// Fails if there's no record to replace.
fn Farm.replace_record(self, name: Str, record: [u8]) {
  claim if succeeds {
    any io.stage(_, staged, _) returned _ { staged == record }
  }

  claim if succeeds { io.swap returned true or io.rename returned _ }

  file = @record_file(name)
  draft: Path = "{@folder(name)}/.draft"
  io.remove(draft, durable: false)
  io.stage(file, record, at: draft)
  if not io.swap(draft, file) {
    // This disk can't swap, so a removal between these two lines is missed.
    if not io.exists(file) { fail io.error(file, :missing) }
    io.rename(draft, file)
  }

  io.remove(draft, durable: false)
}

// Makes a folder if it's missing, but not the one that it's in.
fn make_subfolder(folder: Path) {
  file_details.make_folder(folder, 0x1ff) catch io.Error { reason: :exists, .. } {
    io.sync_parent(folder)
  }
}

// A rough picture stays beside its final one, since a player may still have the earlier playlist.
fn Farm.remove_discarded(self, name: Str, stored: Shot, quality: Quality) {
  // It removes no picture that the record has, nor a final that has turned up since it was loaded.
  claim before remove_picture(_, frame) {
    stored.lacks(frame, quality) and not stored.knows_final(frame)
  }

  claim never uses files except [files.read, remove_picture, io.sync]

  folder = @picture_folder(name, quality)
  discarded = list_if_there(folder)
    .filter_map(file => frame_of(file))
    .filter(frame => stored.lacks(frame, quality) and not stored.missing_finals.has(frame))
  for frame in discarded { remove_picture(folder, frame) }
  if not discarded.is_empty() { io.sync(folder) }
}

fn remove_picture(folder: Path, frame: Frame) {
  io.remove("{folder}/{picture_name(frame)}", durable: false)
}

// Where a submission keeps its copy of the scene, and makes a new shot.
fn Farm.staging(self) -> Farm { Farm.at("{@top}/.submitting") }

fn Farm.incoming(self) -> Path { "{@staging().top}/scene" }

// Where an import's copies wait, until they're all whole.
fn Farm.copies_folder(self) -> Path { "{@top}/.importing" }

// Reads a shot and changes nothing. Returns none if it hasn't been submitted.
pub fn Farm.look(self, name: Str) -> Shot? {
  _lock = io.lock("{@top}/lock", shared: true)
  @load(name)
}

// The settings change only under this lock. The worker holds it from reading them until it has
// started its renders, so none starts on a computer once the command that switched it off is done.
pub fn Farm.lock_settings(self) -> io.Lock { io.lock("{@top}/computers.lock") }
