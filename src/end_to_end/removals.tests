// Pictures and shots that the artist removes while the worker runs.
import io
import server/scenarios { main_host, remove_file, set_disk_fault, wait }
import ./pausing { pause_worker_at_each }
import ./studio {
  finish_walk, is_finished, logged, played, start_worker, status, submit, with_studio,
}

test "a picture that's removed is rendered again" with scenarios {
  with_studio(() => {
    finish_walk()
    _ = start_worker("")
    wait(1s)
    remove_file("farm/shots/walk/final/0001.png")
    expect not is_finished()
    wait(3m)
    expect played("walk") == "ABC" and is_finished()
  })
}

test "a rough picture that's removed leaves the playlist within a minute" with scenarios {
  with_studio(() => {
    submit("walk", "ab", "--frames 0-1")
    _ = start_worker("")
    wait(21s)
    expect played("walk") == "ab"
    remove_file("farm/shots/walk/rough/0001.png")
    wait(40s)
    expect played("walk") == "aa"
  })
}

test "a shot that's removed and submitted anew gets none of its namesake's pictures"
    with scenarios {
  with_studio(() => {
    submit("walk", "a", "--frames 0")
    _ = start_worker("--on a --on b")
    wait(50s)
    main_host().run_function(() => io.remove_tree("farm/shots/walk"))
    submit("walk", "x", "--frames 0")
    wait(1m)
    expect played("walk") == "x"
    wait(1m)
    expect played("walk") == "X"
  })
}

test "a shot that's removed while its picture is being saved doesn't come back" with scenarios {
  with_studio(() => {
    can_swap = each(true, false)
    main_host().edit_disk(disk => disk.supports_swaps = can_swap)
    submit("walk", "ab", "--frames 0-1")
    worker = start_worker("")
    wait(5s)
    set_disk_fault(:stalled("farm/shots/walk/play.ffconcat"))
    wait(6s)
    remove_file("farm/shots/walk/shot.json")
    set_disk_fault(:ok)
    wait(5s)
    expect not status().contains("walk")
    expect logged(worker, "walk: removed") == 1
  })
}

test "whatever the worker is doing, it brings back nothing of a removed shot" with scenarios {
  set_time_limit(120s)
  run_as_written()
  with_studio(() => {
    // The worker has a record to put right as it starts, and then a picture to save.
    finish_walk()
    main_host().run_function(() => io.remove_tree("farm/shots/walk/rough"))
    remove_file("farm/shots/walk/final/0001.png")

    // A folder is removed a file at a time, so the record may be gone before the rest.
    removed: Path = if each(true, false) { "farm/shots/walk" } else { "farm/shots/walk/shot.json" }
    (worker, paused) =
      pause_worker_at_each(_ => main_host().run_function(() => io.remove_tree(removed)))
    if paused is none { return }
    wait(15s)
    expect not main_host().run_function(() => io.exists(removed))
    expect worker.exit_code() is none
  })
}

test "removing a shot cancels its render, and the computer goes on to the next" with scenarios {
  with_studio(() => {
    submit("gone", "a", "--frames 0")
    worker = start_worker("")
    wait(30s)
    submit("walk", "b", "--frames 0")
    remove_file("farm/shots/gone/shot.json")
    wait(15s)
    expect logged(worker, "gone: removed") == 1 and logged(worker, "final 0 on local canceled") == 1
    expect played("walk") == "b"
  })
}
