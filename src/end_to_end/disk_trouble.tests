// A worker whose disk fails or is full, or whose shots' files can't be read or saved.
import file_details
import server/scenarios { main_host, read_file, set_disk_fault, wait, write_file }
import ./studio {
  finish_walk, is_finished, logged, played, start_worker, stop_worker, submit, with_studio,
}

test "whatever fails while it works, the next worker finishes the right pictures" with scenarios {
  set_time_limit(120s)
  with_studio(() => {
    finish_walk()
    submit("walk", "axc", "--changed 1")
    simulate(() => {
      worker = start_worker("--on a --on b")
      wait(105s)
      stop_worker(worker)
    })

    expect played("walk") is "AAC" | "AxC" | "AXC"
    if is_finished() { expect played("walk") == "AXC" }
    next = start_worker("--on a --on b")
    wait(2m)
    expect played("walk") == "AXC" and is_finished()
    expect logged(next, "final 0") == 0 and logged(next, "final 2") == 0
  })
}

test "a shot is edited and finished on a disk that can't swap files, as NFS can't" with scenarios {
  with_studio(() => {
    main_host().edit_disk(disk => disk.supports_swaps = false)
    finish_walk()
    submit("walk", "axc", "--changed 1")
    _ = start_worker("")
    wait(2m)
    expect played("walk") == "AXC" and is_finished()
  })
}

test "the work carries on after the disk has been full" with scenarios {
  with_studio(() => {
    submit("walk", "abc", "--frames 0-2")
    worker = start_worker("--on a --on b")
    wait(15s)
    set_disk_fault(:full)
    wait(5m)
    set_disk_fault(:ok)
    wait(5m)
    expect played("walk") == "ABC" and worker.exit_code() is none
  })
}

test "a damaged record pauses its shot until it's restored, and no other" with scenarios {
  with_studio(() => {
    for name in ["run", "walk"] { submit(name, "a", "--frames 0") }
    record = read_file("farm/shots/run/shot.json") else panic("it was submitted")
    write_file("farm/shots/run/shot.json", "damaged")
    worker = start_worker("")
    wait(2m)
    expect played("walk") == "A" and logged(worker, "run: paused") == 1
    write_file("farm/shots/run/shot.json", record)
    wait(2m)
    expect played("run") == "A" and logged(worker, "run: resumed") == 1
  })
}

test "a paused shot takes no computer from the others, even if it's late" with scenarios {
  with_studio(() => {
    submit("late", "abc", "--frames 0-2 --due 1s")
    submit("walk", "a", "--frames 0")
    worker = start_worker("")
    wait(5s)
    write_file("farm/shots/late/shot.json", "damaged")
    wait(2m)
    expect played("walk") == "A" and logged(worker, "late v1:") == 1
  })
}

fn set_mode(path: Path, mode: Int) {
  main_host().run_function(() => file_details.chmod(path, mode))
}

test "a shot whose folder is read-only is paused, and doesn't use up the computers" with scenarios {
  with_studio(() => {
    submit("late", "abc", "--frames 0-2 --due 1s")
    submit("walk", "ab", "--frames 0-1")
    set_mode("farm/shots/late", 0o555)
    worker = start_worker("")
    wait(4m)
    expect played("walk") == "AB" and logged(worker, "late: paused") == 1
    set_mode("farm/shots/late", 0o755)
    wait(6m)
    expect played("late") == "ABC" and logged(worker, "late: resumed") == 1
  })
}

test "whichever of a shot's files can't be saved, it wastes at most a render for each computer"
    with scenarios {
  set_time_limit(120s)
  with_studio(() => {
    finish_walk()
    submit("walk", "xyz", "--changed all")
    (part, mode) = each(
      (".", 0o755),
      ("rough", 0o755),
      ("final", 0o755),
      ("play.ffconcat", 0o644),
      ("shot.json", 0o644),
    )

    shot: Path = "farm/shots/walk"
    place = if part == "." { shot } else { shot.inside(part) else panic("it's a plain name") }
    set_mode(place, mode & 0o555)
    worker = start_worker("--on a --on b")
    wait(10m)
    expect logged(worker, "wasn't saved") <= 2
    expect logged(worker, "walk: paused") == if is_finished() { 0 } else { 1 }
    set_mode(place, mode)
    wait(5m)
    expect played("walk") == "XYZ" and is_finished()
  })
}

test "a shot whose pictures can't be moved to its disk is paused" with scenarios {
  with_studio(() => {
    finish_walk()
    submit("walk", "xyz", "--changed all")
    main_host().edit_disk(disk => disk.mount("farm/shots/walk/{each("rough", "final")}"))
    worker = start_worker("--on a --on b")
    wait(10m)
    expect 1 <= logged(worker, "wasn't saved") <= 2 and logged(worker, "walk: paused") == 1
  })
}
