// The folder that the artist's commands and the worker share. This file has its layout and its
// locks, and the parts in farm/ have what's done to it.
//
//   shots/NAME/      a shot, as farm/shot_folder.stet describes
//   computers.json   the artist's settings
//   roster.json      the last worker's computers, which an older one counted in `capacity`
//   logs/            what each computer's render printed
//   .queues/NAME/    a file for each of the shot's submissions that hasn't ended
//   .submitting/     a submission's copy of its scene, and a new shot until it's whole
//   .importing/      an import's copies, until they're all whole
//   .rendering/      the pictures that are being rendered
//   .trial           a file that the worker moves into a shot, to see whether it can
//
// There are five locks, and a queue for each shot:
//
//   lock             for all the shots. Every change takes it and starts from the saved record, so
//                    a picture and an edit that arrive together are dealt with one after the other.
//   submit.lock      for .submitting/
//   import.lock      for .importing/
//   computers.lock   for the settings
//   worker.lock      for .rendering/, logs/ and the roster, so that a farm has only one worker
//
// They're taken only in these orders, so no two processes can wait for each other:
//
//   submit           its place in the queue, then submit.lock, then lock
//   import           import.lock, then lock. It has a look at the shot first, and lets go again.
//   work             worker.lock, then either lock or computers.lock
//   computer         computers.lock
//   status           lock, shared with others that only look
//
// Nobody holds `lock` while copying a scene or a picture, since the worker would have to wait.
part farm/computer_files
part farm/files
part farm/importing
part farm/shot_folder
part farm/submitting
part farm/working

import file_details
import io
import json
import ./computers {
  Capacity, Change, Computer, Roster, Setting, Settings, one_computer, standard_speed,
}
import ./frames { Frame }
import ./imports { Found }
import ./picture_names { frame_of, picture_name }
import ./playlist
import ./queue { Place }
import ./shot { Job, Picture, Quality, Shot, Version }
import ./submission { Submission }

pub type Farm { top: Path }

// The name of a shot or a computer, which becomes the name of a file.
pub type Name = Text
  where is_name(it), "may have only letters, digits, _, - and ., and can't begin with - or ."

const name_bytes = ascii_set_where(c => c is 'a'..='z' | 'A'..='Z' | '0'..='9' | '_' | '-' | '.')

fn is_name(text: Str) -> Bool {
  text.get(0) is some(first)
    and first is not '-' | '.'
    and text.bytes.all(byte => byte >= 0x80 or name_bytes.has(byte))
}

pub fn Farm.at(top: Path) -> Farm { Farm { top } }

pub fn Farm.create(top: Path) -> Farm {
  io.make_folders("{top}/shots")
  Farm { top }
}

fn Farm.folder(self, name: Str) -> ShotFolder { ShotFolder { name, path: "{@top}/shots/{name}" } }
fn Farm.settings_file(self) -> Path { "{@top}/computers.json" }
fn Farm.roster_file(self) -> Path { "{@top}/roster.json" }
fn Farm.capacity_file(self) -> Path { "{@top}/capacity" }
pub fn Farm.logs_folder(self) -> Path { "{@top}/logs" }
fn Farm.queue_folder(self, name: Str) -> Path { "{@top}/.queues/{name}" }
fn Farm.staging_folder(self) -> Path { "{@top}/.submitting" }
fn Farm.staged_scene(self) -> Path { "{@staging_folder()}/scene" }
fn Farm.copies_folder(self) -> Path { "{@top}/.importing" }
pub fn Farm.renders_folder(self) -> Path { "{@top}/.rendering" }
fn Farm.trial_file(self) -> Path { "{@top}/.trial" }

fn Farm.staged_shot(self, name: Str) -> ShotFolder {
  ShotFolder { name, path: "{@staging_folder()}/shots/{name}" }
}

// The copy of the scene that the shot's latest version is rendered from.
pub fn Farm.scene_file(self, name: Str, shot: Shot) -> Path { @folder(name).scene_file(shot) }

fn Farm.lock(self) -> io.Lock { io.lock("{@top}/lock") }
fn Farm.lock_to_look(self) -> io.Lock { io.lock("{@top}/lock", shared: true) }
fn Farm.lock_staging(self) -> io.Lock { io.lock("{@top}/submit.lock") }
fn Farm.lock_copies(self) -> io.Lock { io.lock("{@top}/import.lock") }

// The settings change only under this lock. The worker holds it from reading them until it has
// started its renders, so none starts on a computer once the command that switched it off is done.
pub fn Farm.lock_settings(self) -> io.Lock { io.lock("{@top}/computers.lock") }

// Fails as busy if another worker has it.
pub fn Farm.lock_for_worker(self) -> io.Lock { io.lock("{@top}/worker.lock", 0s) }

// Some of these may have no record, such as the artist's own folders.
pub fn Farm.shot_names(self) -> List<Text> { io.list_names("{@top}/shots").filter(is_name) }

pub fn Farm.record(self, name: Str) -> List<u8>? { @folder(name).record() }

// Reads a shot and changes nothing. Returns none if it hasn't been submitted.
pub fn Farm.look(self, name: Str) -> Shot? {
  _lock = @lock_to_look()
  @folder(name).load()
}
