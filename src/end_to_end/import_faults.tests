// Imports that meet a worker, another command, a failure or the artist.
import io
import server/scenarios {
  becomes_true, check_all_or_nothing, check_concurrent, main_host, read_file, run_command,
  set_disk_fault, start_command, wait, write_file,
}
import ./pausing { pause_command_at_each }
import ./studio {
  import_finals, logged, played, set_computer, start_worker, status, submit, with_studio,
  work_on_walk, write_finals,
}

const import_out = "import farm walk out --version 1"

// Leaves a shot of three rough frames, no worker, and finals of the first two in out/.
fn preview_walk() {
  work_on_walk(15s)
  expect played("walk") == "abc"
  write_finals("out", "ab")
}

test "an import cancels all of its frame's renders within a second, which is no failure"
    with scenarios {
  with_studio(() => {
    submit("walk", "a", "--frames 0")
    _ = set_computer("b --speed 20")
    worker = start_worker("--on a --on b")

    // At first a has the rough and b the final, and then a joins b.
    wait(each(5s, 20s) + 250ms * each(0..4))
    write_finals("out", "x")
    expect import_finals("walk", "out", 1) == "walk v1: imported 1 picture, skipped 0\n"
    expect becomes_true(1.1s, () => logged(worker, "canceled") == 2)
    wait(3m)
    expect played("walk") == "X" and logged(worker, "walk v1: finished") == 1
    expect logged(worker, "canceled") == 2 and logged(worker, "failed") == 0
  })
}

test "other renders carry on, and an imported frame is rendered only once it's edited"
    with scenarios {
  with_studio(() => {
    submit("walk", "ab", "--frames 0-1")
    worker = start_worker("")
    wait(5s)
    write_finals("out", " x")
    _ = import_finals("walk", "out", 1)
    wait(3m)
    expect played("walk") == "AX" and logged(worker, "canceled") + logged(worker, " 1 on") == 0
    submit("walk", "ac", "--changed 1")
    wait(2m)
    expect played("walk") == "AC"
  })
}

test "the worker and submissions carry on during a slow import, and what they do stands"
    with scenarios {
  with_studio(() => {
    submit("walk", "abc", "--frames 0-2")
    _ = start_worker("")
    write_finals("out", "xyz")
    wait(1s)

    // The import stops once it has read the shot and the folder, at what a killed one left.
    write_file("farm/.importing/0002.png", "half")
    set_disk_fault(:stalled("farm/.importing"))
    importer = start_command(import_out)
    wait(135s)
    submit("walk", "adc", "--changed 1")
    set_disk_fault(:ok)
    expect importer.wait_for_exit(5s) == 0
    expect importer.stdout() == "walk v2: imported 1 picture, skipped 2\n"
    wait(4m)
    expect played("walk") == "ADZ"
  })
}

table Rival     | arguments: Str {
  edit_of_frame | "submit farm walk walk.scene --changed 1"
  other_import  | "import farm walk more --version 1"
}

test "an import and another command act as if one ran after the other" (rival: Rival)
    with scenarios {
  set_time_limit(120s)
  with_studio(() => {
    preview_walk()
    write_finals("more", " yz")
    (first, second) = each((import_out, rival.arguments), (rival.arguments, import_out))
    check_concurrent(first, second, reads: ["status farm"])
  })
}

test "whatever fails, an import is made in full or not at all" with scenarios {
  set_time_limit(120s)
  with_studio(() => {
    preview_walk()
    check_all_or_nothing(import_out, reads: ["status farm"])
  })
}

test "whatever fails, no part of a picture is in the shot, and the folder is as it was"
    with scenarios {
  set_time_limit(120s)
  with_studio(() => {
    preview_walk()
    simulate(() => _ = run_command(import_out))
    for frame, whole in ["a final", "b final"] {
      expect (read_file("farm/shots/walk/final/000{frame}.png") else whole) == whole
      expect read_file("out/take.{frame}.png") == whole
    }

    expect played("walk") is "abc" | "ABc"
    if status().contains("2/3") { expect played("walk") == "ABc" }
    _ = import_finals("walk", "out", 1)
    expect played("walk") == "ABc"
  })
}

// Runs the import, and `meanwhile` at each of its steps in turn, or after the last. Returns its
// exit code, and what `meanwhile` returned.
fn interrupt_import<T: Owned>(meanwhile: concurrent fn() -> T) -> (Int, T) {
  (imported, paused) = pause_command_at_each(() => run_command(import_out), _ => meanwhile())
  (imported.exit_code, paused else meanwhile())
}

test "a picture that grows while it's being imported isn't taken in part" with scenarios {
  set_time_limit(120s)
  run_as_written()
  with_studio(() => {
    submit("walk", "ab", "--frames 0-1")
    write_file("out/0.png", "a fi")
    write_file("out/1.png", "b final")
    (exit_code, had_copied) = interrupt_import(() => {
      has_copy = ["farm/.importing", "farm/shots/walk/final"].any(folder => {
        read_file("{folder}/0000.png") is not none
      })

      main_host().run_function(() => io.open_to_write("out/0.png").add("nal"))
      has_copy
    })

    picture = read_file("farm/shots/walk/final/0000.png")
    if exit_code == 0 {
      expect picture == if had_copied { "a fi" } else { "a final" }
    } else {
      expect exit_code == 1 and picture is none and played("walk") == ""
    }
  })
}

test "whatever an import is doing, it brings back nothing of a removed shot" with scenarios {
  set_time_limit(120s)
  run_as_written()
  with_studio(() => {
    submit("walk", "ab", "--frames 0-1")
    write_finals("out", "ab")
    _ = interrupt_import(() => main_host().run_function(() => io.remove_tree("farm/shots/walk")))
    expect not main_host().run_function(() => io.exists("farm/shots/walk"))
  })
}

test "a shot that's submitted anew during an import gets none of its namesake's pictures"
    with scenarios {
  with_studio(() => {
    submit("walk", "ab", "--frames 0-1")
    write_finals("out", "ab")
    set_disk_fault(:stalled("out"))
    importer = start_command(import_out)
    wait(1s)
    main_host().run_function(() => io.remove_tree("farm/shots/walk"))
    submit("walk", "xy", "--frames 0-1")
    set_disk_fault(:ok)
    expect importer.wait_for_exit(5s) == 0 and played("walk") == ""
    expect importer.stdout() == "walk v1: imported 0 pictures, skipped 2\n"
  })
}
