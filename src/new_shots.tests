// A shot's first submission, in a farm that has the artist's own files too.
import server/scenarios { read_file, run_command, write_file }
import ./studio { with_studio }

test "a new shot's folder is refused if it has the artist's pictures, which can be imported"
    with scenarios {
  with_studio(() => {
    write_file("ball.blend", "new\n")
    for frame in 1..=2 {
      write_file("shots/ball/final/000{frame}.png", "mine {frame}\n")
    }

    write_file("shots/ball/scenes/v1-ball.blend", "mine\n")
    refused = run_command("submit . ball ball.blend --frames 1-48")
    expect refused.exit_code == 2 and refused.stdout == "" and refused.stderr.contains("shots/ball")
    expect read_file("shots/ball/scenes/v1-ball.blend") == "mine\n"
    expect run_command("submit . bounce ball.blend --frames 1-48").stdout
      == "bounce v1: kept 0 pictures, discarded 0\n"
    expect run_command("import . bounce shots/ball/final --version 1").stdout
      == "bounce v1: imported 2 pictures, skipped 0\n"
  })
}
