// Reading, listing and saving the farm's files, any of which may be missing or damaged.
part of farm

pub data Damaged { name: Text, cause: json.Error }  // The name is a shot's, or a file's.

pub Damaged is Shown {
  fn text(self) -> LogLine { "the record of {@name} is damaged: {@cause}" }
}

fn read_if_there(file: Path) -> List<u8>? {
  io.read(file) catch io.Error { reason: :missing | :not_folder, .. } { return none }
}

fn list_if_there(folder: Path) -> List<Text> {
  io.list_names(folder) catch io.Error { reason: :missing, .. } { [] }
}

fn save_if_different(file: Path, contents: [u8]) {
  // It saves these contents, unless it has found them there.
  claim if succeeds {
    (any io.save(_, saved) returned _ { saved == contents })
      or (last is_already_saved(_, had) returned true and had == contents)
  }

  if not is_already_saved(file, contents) { io.save(file, contents) }
}

// If the file has these contents, this also syncs them, since the process that saved them may have
// been killed before they were durable.
fn is_already_saved(file: Path, contents: [u8]) -> Bool {
  claim if succeeds and result {
    last read_if_there returned some(had) and had == contents and io.sync_parent returned _
  }

  if read_if_there(file) != contents { return false }
  io.sync_parent(file)
  true
}

// Makes a folder if it's missing, but not the one that it's in.
fn make_subfolder(folder: Path) {
  file_details.make_folder(folder, 0x1ff) catch io.Error { reason: :exists, .. } {
    io.sync_parent(folder)
  }
}
