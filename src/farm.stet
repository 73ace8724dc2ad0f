// The folder that the artist's commands and the worker share.
//
// Every change takes the farm's lock and starts from the saved record. So a picture and an edit
// that arrive together are dealt with one after the other, whichever process has them.
part farm/computer_files, farm/importing, farm/shot_folder, farm/submitting, farm/working

import file_details
import io
import json
import ./computers {
  Capacity, Change, Computer, Roster, Setting, Settings, one_computer, standard_speed,
}
import ./frames { Frame }
import ./imports { Found }
import ./picture_names { frame_of, picture_name }
import ./playlist
import ./queue { Place }
import ./shot { Job, Picture, Quality, Shot, Version }
import ./submission { Submission }

pub type Farm { pub readonly top: Path }

// The name of a shot or a computer, which becomes the name of a file.
pub type Name = Text
  where is_name(it), "may have only letters, digits, _, - and ., and can't begin with - or ."

pub data Damaged { name: Text, cause: json.Error }  // The name is a shot's, or a file's.

pub Damaged is Shown {
  fn text(self) -> LogLine { "the record of {@name} is damaged: {@cause}" }
}

const name_bytes = ascii_set_where(c => c is 'a'..='z' | 'A'..='Z' | '0'..='9' | '_' | '-' | '.')

fn is_name(text: Str) -> Bool {
  text.get(0) is some(first)
    and first is not '-' | '.'
    and text.bytes.all(byte => byte >= 0x80 or name_bytes.has(byte))
}

pub fn Farm.at(top: Path) -> Farm { Farm { top } }

pub fn Farm.create(top: Path) -> Farm {
  io.make_folders("{top}/shots")
  Farm { top }
}

fn Farm.lock(self) -> io.Lock { io.lock("{@top}/lock") }
fn Farm.folder(self, name: Str) -> ShotFolder { ShotFolder { name, path: "{@top}/shots/{name}" } }

// The copy of the scene that the shot's latest version is rendered from.
pub fn Farm.scene_file(self, name: Str, shot: Shot) -> Path { @folder(name).scene_file(shot) }

fn read_if_there(file: Path) -> List<u8>? {
  io.read(file) catch io.Error { reason: :missing | :not_folder, .. } { return none }
}

fn list_if_there(folder: Path) -> List<Text> {
  io.list_names(folder) catch io.Error { reason: :missing, .. } { [] }
}

// Some of these may have no record, such as the artist's own folders.
pub fn Farm.shot_names(self) -> List<Text> { io.list_names("{@top}/shots").filter(is_name) }

pub fn Farm.record(self, name: Str) -> List<u8>? { @folder(name).record() }

fn save_if_different(file: Path, contents: [u8]) {
  // It saves these contents, unless it has found them there.
  claim if succeeds {
    (any io.save(_, saved) returned _ { saved == contents })
      or (last is_already_saved(_, had) returned true and had == contents)
  }

  if not is_already_saved(file, contents) { io.save(file, contents) }
}

// If the file has these contents, this also syncs them, since the process that saved them may have
// been killed before they were durable.
fn is_already_saved(file: Path, contents: [u8]) -> Bool {
  claim if succeeds and result {
    last read_if_there returned some(had) and had == contents and io.sync_parent returned _
  }

  if read_if_there(file) != contents { return false }
  io.sync_parent(file)
  true
}

// Makes a folder if it's missing, but not the one that it's in.
fn make_subfolder(folder: Path) {
  file_details.make_folder(folder, 0x1ff) catch io.Error { reason: :exists, .. } {
    io.sync_parent(folder)
  }
}

// Where a submission keeps its copy of the scene, and makes a new shot.
fn Farm.staging(self) -> Path { "{@top}/.submitting" }

fn Farm.incoming(self) -> Path { "{@staging()}/scene" }

fn Farm.staged_folder(self, name: Str) -> ShotFolder {
  ShotFolder { name, path: "{@staging()}/shots/{name}" }
}

// Where an import's copies wait, until they're all whole.
fn Farm.copies_folder(self) -> Path { "{@top}/.importing" }

// Reads a shot and changes nothing. Returns none if it hasn't been submitted.
pub fn Farm.look(self, name: Str) -> Shot? {
  _lock = io.lock("{@top}/lock", shared: true)
  @folder(name).load()
}

// The settings change only under this lock. The worker holds it from reading them until it has
// started its renders, so none starts on a computer once the command that switched it off is done.
pub fn Farm.lock_settings(self) -> io.Lock { io.lock("{@top}/computers.lock") }
