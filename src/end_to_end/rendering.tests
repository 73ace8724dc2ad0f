// How the worker takes a shot from its preview to finished.
import server/scenarios { becomes_true, consistently, read_file, run_command, wait, write_file }
import ./studio { kill_worker, logged, played, start_worker, submit, with_studio }

test "a shot goes from a sparse preview to finished" with scenarios {
  with_studio(() => {
    submit("walk", "abcdefghi", "--frames 0-8")
    worker = start_worker("--on a --on b")
    wait(15s)
    expect played("walk") == "aaaaaaaai"
    wait(10s)
    expect played("walk") == "aacceeeei"
    wait(35s)
    expect played("walk") == "abcdefghi"
    wait(100s)
    expect played("walk") == "AbcdefghI" and logged(worker, "finished") == 0
    wait(400s)
    expect played("walk") == "ABCDEFGHI" and logged(worker, "walk v1: finished") == 1
  })
}

test "--fps sets the playlist's speed, and a change of speed costs no pictures" with scenarios {
  with_studio(() => {
    submit("walk", "ab", "--frames 0-1 --fps 60")
    _ = start_worker("--on a --on b")
    wait(2m)
    expect played("walk", frame_rate: 60) == "AB"
    submit("walk", "ab", "--changed none --fps 12")
    expect played("walk", frame_rate: 12) == "AB"
  })
}

test "frame numbers may outgrow their four digits, and other files are left alone" with scenarios {
  with_studio(() => {
    submit("walk", "{".".repeat(9999)}ab", "--frames 9999-10000")
    _ = start_worker("--on a --on b")
    wait(2m)
    write_file("farm/shots/walk/final/010000.png", "mine")
    submit("walk", "{".".repeat(9999)}ax", "--changed 10000")
    expect played("walk") == "AA"
    wait(2m)
    expect played("walk") == "AX" and read_file("farm/shots/walk/final/010000.png") == "mine"
  })
}

test "a slow computer's rough render is canceled when the final picture comes" with scenarios {
  with_studio(() => {
    submit("walk", "a", "--frames 0")
    worker = start_worker("--on slow --on b")
    wait(2m)
    expect played("walk") == "A" and logged(worker, "rough 0 on slow canceled") == 1
  })
}

test "a canceled render that ignores SIGTERM is killed three seconds later" with scenarios {
  with_studio(() => {
    submit("walk", "a", "--frames 0")
    worker = start_worker("--on remote")
    wait(50s)
    submit("walk", "x", "--changed 0")
    expect consistently(2.9s, () => logged(worker, "canceled") == 0)
    expect becomes_true(1.3s, () => logged(worker, "canceled") == 1)
  })
}

test "a canceled render that carries on elsewhere can't write to a later one's file"
    with scenarios {
  with_studio(() => {
    submit("walk", "a", "--frames 0")
    worker = start_worker("--on remote")
    wait(5s)
    outdated = read_file("remote-output")
    submit("walk", "x", "--changed 0")
    if each(false, true) {
      kill_worker(worker)
      _ = start_worker("--on remote")
    }

    wait(6s)
    expect outdated is not none and read_file("remote-output") != outdated
  })
}

test "a worker that can't work says why" with scenarios {
  with_studio(() => {
    expect run_command("work farm --renderer render --on a --on a").exit_code == 2
    first = start_worker("")
    wait(1s)
    second = run_command("work farm --renderer render")
    expect second.exit_code == 1 and second.stderr.contains("another worker")
    Exec.only_scripts = true
    submit("walk", "a", "--frames 0")
    expect first.wait_for_exit(5s) == 1 and logged(first, "can't run render") == 1
  })
}
