// Shots that are written straight to the disk, with known times. Their records are in the oldest
// format, and their scene is s.txt.
import server/scenarios { CommandResult, run_command, write_file }
import ../frames { Frame }
import ../shot { Quality }

// Times are in milliseconds, and `latest` is rough, then final.
pub fn write_shot(name: Str, frames: Str, pictures: [(Frame, Quality, Int)], latest: (Int, Int)) {
  listed = pictures.map(((frame, quality, took)) => {
    "[{frame},\{\"quality\":\"{quality.name}\",\"version\":1,\"took\":{took}}]"
  })

  for file in ["s.txt", "farm/shots/{name}/scenes/v1-s.txt"] { write_file(file, "scene\n") }
  write_file(
    "farm/shots/{name}/shot.json",
    [
      "\{\"id\":7,\"details\":\{\"scene_name\":\"s.txt\",\"frames\":\"{frames}\",\"frame_rate\":24},",
      "\"version\":1,\"edits\":[],\"pictures\":[{listed.join(",")}],",
      "\"latest_times\":[[\"rough\",{latest.0}],[\"final\",{latest.1}]]}",
    ].join(""),
  )
  for (frame, quality, _) in pictures {
    write_file("farm/shots/{name}/{quality.name}/{frame.zero_pad(4)}.png", "picture\n")
  }
}

// One cheap final, and heavy frames after it.
pub fn write_blast() {
  write_file("farm/capacity", "1\n")
  write_shot(
    "blast",
    "1-4",
    [(1, :final, 360_000), (2, :rough, 60_000), (3, :rough, 1_200_000), (4, :rough, 1_200_000)],
    (1_200_000, 360_000),
  )
}

// Two finals, and then two roughs.
pub fn write_ball() {
  write_shot(
    "ball",
    "1-4",
    [(1, :final, 10_000), (2, :final, 10_000), (3, :rough, 1000), (4, :rough, 1000)],
    (1000, 10_000),
  )
}

// Takes that shot to v2, which has six frames, and pictures of only the first and the third.
pub fn grow_ball() {
  expect run_command("submit farm ball s.txt --frames 1-6 --changed 2 --changed 4")
    == CommandResult { exit_code: 0, stdout: "ball v2: kept 2 pictures, discarded 2\n" }
}
