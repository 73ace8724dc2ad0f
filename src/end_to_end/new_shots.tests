// A shot's first submission, in a farm that has the artist's own files too.
import file_details
import io
import server/scenarios {
  check_all_or_nothing, check_concurrent, main_host, read_file, run_command, write_file,
}
import ./pausing { Operation, pause_at }
import ./studio { with_studio }

const submit_ball = "submit . ball ball.blend --frames 1-2"

test "a new shot's folder is refused if it has the artist's pictures, which can be imported"
    with scenarios {
  with_studio(() => {
    write_file("ball.blend", "new\n")
    for frame in 1..=2 {
      write_file("shots/ball/final/000{frame}.png", "mine {frame}\n")
    }

    write_file("shots/ball/scenes/v1-ball.blend", "mine\n")
    refused = run_command("submit . ball ball.blend --frames 1-48")
    expect refused.exit_code == 2 and refused.stdout == "" and refused.stderr.contains("shots/ball")
    expect read_file("shots/ball/scenes/v1-ball.blend") == "mine\n"
    expect run_command("submit . bounce ball.blend --frames 1-48").stdout
      == "bounce v1: kept 0 pictures, discarded 0\n"
    expect run_command("import . bounce shots/ball/final --version 1").stdout
      == "bounce v1: imported 2 pictures, skipped 0\n"
  })
}

table Belonging | path: Str {
  final         | "shots/ball/final/0001.png"
  rough         | "shots/ball/rough/0002.png"
  scene         | "shots/ball/scenes/v1-ball.blend"
  playlist      | "shots/ball/play.ffconcat"
  draft         | "shots/ball/.draft"
  hidden        | "shots/ball/.DS_Store"
  notes         | "shots/ball/notes/todo.txt"
  other_shot    | "shots/other/final/0001.png"
  download      | ".incoming"
}

fn names_in_shot() -> List<Text> {
  main_host().run_function(() => {
    if io.exists("shots/ball") { io.walk("shots/ball", _ => true).map(one => one.name) } else { [] }
  })
}

test "whatever the artist has, and whenever it comes, a first submission leaves it as it is" (
  mine: List<Belonging>,
  comes_at: Operation?,
) with scenarios {
  with_studio(() => {
    write_file("ball.blend", "new")
    (submitted, had) = if comes_at is some(operation) {
      pause_at(operation, () => run_command(submit_ball), () => put(mine))
    } else {
      before = put(mine)
      (run_command(submit_ball), some(before))
    }

    names = had else return
    for one in mine { expect read_file(one.path) == "mine" }
    is_taken = not names.is_empty() and not names.has("shot.json")
    expect submitted.exit_code == if is_taken { 2 } else { 0 }
    if is_taken {
      expect names_in_shot() == names and submitted.stderr.contains("shots/ball")
    }
  })
}

// Returns what's then in the shot's folder.
fn put(mine: [Belonging]) -> List<Text> {
  for one in mine { write_file(one.path, "mine") }
  names_in_shot()
}

test "an empty folder is fine, and keeps its permissions" with scenarios {
  with_studio(() => {
    write_file("ball.blend", "new")
    main_host().run_function(() => io.make_private_folders("shots/ball"))
    expect run_command(submit_ball).exit_code == 0
    expect read_file("shots/ball/scenes/v1-ball.blend") == "new"
    folder = main_host().run_function(() => file_details.metadata("shots/ball", true))
    expect folder?.mode == 0o700
  })
}

test "whatever fails, a first submission can be run again" with scenarios {
  set_time_limit(120s)
  with_studio(() => {
    write_file("ball.blend", "new")
    folder: Path = if each(true, false) { "shots/ball" } else { "shots" }
    main_host().run_function(() => io.make_folders(folder))
    check_all_or_nothing(submit_ball, reads: ["status ."])
  })
}

test "of two first submissions at once, one makes the shot and the other its next version"
    with scenarios {
  set_time_limit(120s)
  with_studio(() => {
    write_file("ball.blend", "new")
    either = "{submit_ball} --changed all"
    check_concurrent(either, "{either} --due 1h", reads: ["status ."])
  })
}
