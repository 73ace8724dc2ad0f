// Finals whose files are away for a while, as when a shot is being moved in from another disk.
import server/scenarios { read_file, run_command, write_file }
import ./studio { with_studio }

test "finals that come after their record count, unless their frames have been edited"
    with scenarios {
  with_studio(() => {
    pictures =
      [1, 2, 3, 4].map(frame => "[{frame},{`{"quality":"final","version":1,"took":10000}`}]")
    write_file(
      "farm/shots/ball/shot.json",
      [
        `{"id":7,"details":{"scene_name":"s.txt","frames":"1-4","frame_rate":24},"version":1,`,
        `"edits":[],"latest_times":[["rough",1000],["final",10000]],`,
        "\"pictures\":[{pictures.join(",")}]}",
      ].join(""),
    )
    for file in ["s.txt", "farm/shots/ball/scenes/v1-s.txt"] { write_file(file, "scene\n") }
    write_file("farm/shots/ball/final/0001.png", "picture 1\n")
    expect run_command("submit farm ball s.txt --changed 4").stdout
      == "ball v2: kept 1 picture, discarded 0\n"

    for frame in 2..=4 {
      write_file("farm/shots/ball/final/000{frame}.png", "picture {frame}\n")
    }

    expect run_command("status farm").stdout == """
      SHOT     FRAMES  FINAL  ROUGH  WORK LEFT  DUE  STATE
      ball v2  ###.      3/4      0        11s    -  unfinished

      """
    expect run_command("submit farm ball s.txt --changed 3").stdout
      == "ball v3: kept 2 pictures, discarded 1\n"
    expect read_file("farm/shots/ball/final/0002.png") == "picture 2\n"
  })
}
