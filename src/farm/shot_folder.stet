// A shot's folder, and loading and saving its record. The caller holds the farm's lock for those.
//
//   shot.json        the record, which says which pictures are valid
//   play.ffconcat    the playlist
//   scenes/          copies of the submitted scene, which later saves can't change
//   rough/, final/   the pictures
//   .draft           the next record, while it's being saved
//
// The artist drops a shot by removing its folder, which takes no lock. So only a submission makes
// a shot's folder, and only the first one makes its record.
part of farm

data ShotFolder { name: Text, path: Path }

// A shot, and the bytes of its record, which show cheaply whether it has changed since.
pub data Saved { shot: Shot, record: List<u8> }

fn ShotFolder.record_file(self) -> Path { "{@path}/shot.json" }
fn ShotFolder.playlist_file(self) -> Path { "{@path}/play.ffconcat" }
fn ShotFolder.scenes(self) -> Path { "{@path}/scenes" }
fn ShotFolder.pictures(self, quality: Quality) -> Path { "{@path}/{quality.name}" }

fn ShotFolder.scene_file(self, shot: Shot) -> Path {
  "{@path}/scenes/v{shot.version}-{shot.details.scene_name}"
}

fn ShotFolder.record(self) -> List<u8>? { read_if_there(@record_file()) }

// Returns none if the shot hasn't been submitted.
fn ShotFolder.load(self) -> Shot? {
  record = try @record()
  var loaded = json.decode_saved<Shot>(record) catch cause { fail Damaged { name: @name, cause } }

  roughs = Set.of(list_if_there(@pictures(:rough)))
  finals = Set.of(list_if_there(@pictures(:final)))
  match_files(edit loaded, roughs, finals)
  loaded
}

// Takes the names in the two folders.
fn match_files(edit shot: Shot, roughs: Set<Text>, finals: Set<Text>) {
  // A final counts exactly when its file is there, and it isn't forgotten while that's missing.
  claim every frame: Frame {
    shot.knows_final(frame) == (old shot).knows_final(frame)
      and shot.lacks(frame, :final) != (shot.knows_final(frame) and finals.has(picture_name(frame)))
  }

  lose_missing(edit shot, :rough, roughs)
  lose_missing(edit shot, :final, finals)
  shot.find_finals(
    Set.of(shot.missing_finals.keys().filter(frame => finals.has(picture_name(frame))))
  )
}

// `files` has the names in that quality's folder.
fn lose_missing(edit shot: Shot, quality: Quality, files: Set<Text>) {
  // It stops counting exactly the pictures whose files aren't there.
  claim every frame, picture in (old shot).pictures {
    shot.pictures.has(frame) == (picture.quality != quality or files.has(picture_name(frame)))
  }

  claim every frame, picture in shot.pictures { (old shot).pictures.get(frame) == picture }
  claim every frame: Frame { shot.knows_final(frame) == (old shot).knows_final(frame) }

  var lost = Set<Frame>()
  for frame, picture in shot.pictures {
    invariant every done, its in shot.pictures {
      lost.has(done)
        == (not _rest.has(done) and its.quality == quality and not files.has(picture_name(done)))
    }

    if picture.quality == quality and not files.has(picture_name(frame)) { lost.add(frame) }
  }

  shot.lose_pictures(lost)
}

// Saves a shot's first version, in a new folder that has no pictures.
fn ShotFolder.store_first(self, first: Shot) {
  claim if succeeds {
    (any io.save(_, contents) returned _ { contents == playlist.text(first).bytes })
      and any io.save(_, contents) returned _ { contents == json.encode(first).bytes }
  }

  claim never uses files except [io.save]

  io.save(@playlist_file(), playlist.text(first))
  io.save(@record_file(), json.encode(first))
}

// Saves a change to a shot. The playlist goes first and the files last, so that wherever this is
// interrupted, the playlist names no picture that's outdated or gone.
fn ShotFolder.store(self, take stored: Shot) -> Saved {
  claim if succeeds { identical(result.shot, old stored) }

  // It saves this shot's playlist and its record, and both before it removes any picture.
  claim before ShotFolder.remove_discarded(_, shot, _) {
    identical(shot, old stored)
      and any save_if_different(_, contents) returned _ { contents == playlist.text(shot).bytes }
      and ((last is_already_saved(_, had) returned true and had == json.encode(shot).bytes)
        or any ShotFolder.replace_record(_, saved) returned _ { saved == json.encode(shot).bytes })
  }

  record = json.encode(stored).into_bytes()
  save_if_different(@playlist_file(), playlist.text(stored))
  if not is_already_saved(@record_file(), record) { @replace_record(record) }
  for quality in Quality.all { @remove_discarded(stored, quality) }
  Saved { shot: stored, record }
}

// Fails if there's no record to replace, so that one which has been removed isn't put back.
fn ShotFolder.replace_record(self, record: [u8]) {
  claim if succeeds {
    any io.stage(_, staged, _) returned _ { staged == record }
  }

  claim if succeeds { io.swap returned true or io.rename returned _ }

  file = @record_file()
  draft: Path = "{@path}/.draft"
  io.remove(draft, durable: false)
  io.stage(file, record, at: draft)
  if not io.swap(draft, file) {
    // This disk can't swap, so a removal between these two lines is missed.
    if not io.exists(file) { fail io.error(file, :missing) }
    io.rename(draft, file)
  }

  io.remove(draft, durable: false)
}

// A rough picture stays beside its final one, since a player may still have the earlier playlist.
fn ShotFolder.remove_discarded(self, stored: Shot, quality: Quality) {
  // It removes no picture that the record has, nor a final that has turned up since it was loaded.
  claim before remove_picture(_, frame) {
    stored.lacks(frame, quality) and not stored.knows_final(frame)
  }

  claim never uses files except [files.read, remove_picture, io.sync]

  folder = @pictures(quality)
  discarded = list_if_there(folder)
    .filter_map(file => frame_of(file))
    .filter(frame => stored.lacks(frame, quality) and not stored.missing_finals.has(frame))
  for frame in discarded { remove_picture(folder, frame) }
  if not discarded.is_empty() { io.sync(folder) }
}

fn remove_picture(folder: Path, frame: Frame) {
  io.remove("{folder}/{picture_name(frame)}", durable: false)
}
