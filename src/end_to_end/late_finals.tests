// Finals whose files are away for a while, as when a shot is being moved in from another disk.
import io
import server/scenarios {
  becomes_true, main_host, read_file, remove_file, run_command, wait, write_file,
}
import ./pausing { pause_worker_at_each }
import ./studio {
  Pause, import_finals, kill_worker, logged, played, start_worker, status, submit, with_studio,
  write_finals,
}

fn final_file(frame: Int) -> Text { "farm/shots/walk/final/000{frame}.png" }

// Leaves a shot whose finals were all imported.
fn import_walk(drawings: Str) {
  submit("walk", drawings, "--frames 0-{drawings.size - 1}")
  write_finals("out", drawings)
  _ = import_finals("walk", "out", 1)
}

// Whether status counts a final for each frame.
fn counted() -> List<Bool> {
  strip = status().lines()[1].words().get(2) else panic("it has a row")
  strip.bytes.map(mark => mark == '#')
}

test "finals that come after their record count, unless their frames have been edited"
    with scenarios {
  with_studio(() => {
    pictures =
      [1, 2, 3, 4].map(frame => "[{frame},{`{"quality":"final","version":1,"took":10000}`}]")
    write_file(
      "farm/shots/ball/shot.json",
      [
        `{"id":7,"details":{"scene_name":"s.txt","frames":"1-4","frame_rate":24},"version":1,`,
        `"edits":[],"latest_times":[["rough",1000],["final",10000]],`,
        "\"pictures\":[{pictures.join(",")}]}",
      ].join(""),
    )
    for file in ["s.txt", "farm/shots/ball/scenes/v1-s.txt"] { write_file(file, "scene\n") }
    write_file("farm/shots/ball/final/0001.png", "picture 1\n")
    expect run_command("submit farm ball s.txt --changed 4").stdout
      == "ball v2: kept 1 picture, discarded 0\n"

    for frame in 2..=4 {
      write_file("farm/shots/ball/final/000{frame}.png", "picture {frame}\n")
    }

    expect status() == """
      SHOT     FRAMES  FINAL  ROUGH  WORK LEFT  DUE  STATE
      ball v2  ###.      3/4      0        11s    -  unfinished

      """
    expect run_command("submit farm ball s.txt --changed 3").stdout
      == "ball v3: kept 2 pictures, discarded 1\n"
    expect read_file("farm/shots/ball/final/0002.png") == "picture 2\n"
  })
}

type FewFrames = Int where 0 <= it <= 1

type Step =
  | take_away(FewFrames)
  | bring_back(FewFrames)
  | change(FewFrames)
  | resubmit
  | pass(seconds: Pause)
  | restart

type Steps = List<Step> where it.size <= 14

// A final that's brought back is drawn in capitals, to tell it from a new render.
test "whatever happens while a final is away, it counts again unless it's been superseded" (
  steps: Steps,
) with scenarios {
  set_time_limit(120s)
  with_studio(() => {
    import_walk("aa")
    var drawings = copy "aa".bytes, away = Map<Int, Text>(), back = Map<Int, Text>()
    var outdated = Set<Int>(), worker = start_worker("")
    for number, step in [Step.take_away(0)] + steps + [Step.bring_back(0)] {
      match step {
        :take_away(frame) => between_saves(() => {
          if read_file(final_file(frame)) is some(picture) and counts(picture, drawings[frame]) {
            away[frame] = "{picture[..1].upper_ascii()} final"
            back.swap_remove(frame)
            outdated.swap_remove(frame)
            remove_file(final_file(frame))
          }
        })
        :bring_back(frame) => between_saves(() => {
          if away.swap_remove(frame) is some(picture) and read_file(final_file(frame)) is none {
            write_file(final_file(frame), picture)
            if not outdated.has(frame) { back[frame] = picture }
          }
        })
        :change(frame) => {
          drawings[frame] = 'b' + u8(number)
          outdated.add(frame)
          back.swap_remove(frame)
          submit("walk", drawings.utf8_lossy(), "--changed {frame}")
        }
        :resubmit => submit("walk", drawings.utf8_lossy(), "--changed none")
        :pass(seconds) => wait(1s * seconds)
        :restart => {
          kill_worker(worker)
          worker = start_worker("")
        }
      }

      for frame, is_counted in counted() {
        picture = read_file(final_file(frame))
        if back.get(frame) is some(late) { expect is_counted and picture == late }
        if is_counted {
          expect picture is some(shown) and counts(shown, drawings[frame])
        }
      }
    }

    wait(5m)
    expect played("walk") == drawings.utf8_lossy().upper_ascii()
    for frame, late in back { expect read_file(final_file(frame)) == late }
  })
}

fn counts(picture: Str, drawing: u8) -> Bool { picture[0].lower_ascii() == drawing }

// So that a test knows whether a file came before the worker's own final.
fn between_saves(act: fn()) {
  _lock = main_host().run_function(() => io.lock("farm/lock"))
  act()
}

test "whatever the worker is doing when a final arrives, it's kept and noticed within a minute"
    with scenarios {
  set_time_limit(120s)
  run_as_written()
  with_studio(() => {
    import_walk("a")
    remove_file(final_file(0))

    (worker, paused) = pause_worker_at_each(_ => write_file(final_file(0), "x final"))
    if paused is none { return }
    wait(1m)
    expect played("walk") == "X" and logged(worker, "walk v1: finished") == 1
  })
}

test "a final that comes just after the worker has looked is noticed within a minute"
    with scenarios {
  with_studio(() => {
    import_walk("a")
    remove_file(final_file(0))
    worker = start_worker("--on slow")
    wait(100ms * each(1..=12))
    write_file(final_file(0), "x final")
    expect becomes_true(1m, () => logged(worker, "canceled") == 1)
    expect played("walk") == "X"
  })
}

test "a final that has come isn't rendered over and over until the worker next looks"
    with scenarios {
  with_studio(() => {
    import_walk("a")
    remove_file(final_file(0))
    worker = start_worker("")
    wait(5s)
    write_file(final_file(0), "x final")
    wait(7s)
    expect played("walk") == "X" and logged(worker, "walk v1: finished") == 1
    wait(2m)
    expect logged(worker, " on local ") == 1
  })
}
