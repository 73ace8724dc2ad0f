// How the worker takes a shot from its preview to finished.
import server/scenarios { becomes_true, consistently, read_file, run_command, wait, write_file }
import ./studio { kill_worker, logged, played, start_worker, submit, with_studio }

test "a shot goes from a sparse preview to finished" with scenarios {
  with_studio(() => {
    submit("walk", "abcdefghi", "--frames 0-8")
    worker = start_worker("--on a --on b")
    wait(15s)
    expect played("walk") == "aaaaaaaai"
    wait(10s)
    expect played("walk") == "aacceeeei"
    wait(35s)
    expect played("walk") == "abcdefghi"
    wait(100s)
    expect played("walk") == "AbcdefghI" and logged(worker, "finished") == 0
    wait(400s)
    expect played("walk") == "ABCDEFGHI" and logged(worker, "walk v1: finished") == 1
  })
}

test "--fps sets the playlist's speed, and a change of speed costs no pictures" with scenarios {
  with_studio(() => {
    submit("walk", "ab", "--frames 0-1 --fps 60")
    _ = start_worker("--on a --on b")
    wait(2m)
    expect played("walk", frame_rate: 60) == "AB"
    submit("walk", "ab", "--changed none --fps 12")
    expect played("walk", frame_rate: 12) == "AB"
  })
}

test "frame numbers may outgrow their four digits, and other files are left alone" with scenarios {
  with_studio(() => {
    submit("walk", "{".".repeat(9999)}ab", "--frames 9999-10000")
    _ = start_worker("--on a --on b")
    wait(2m)
    write_file("farm/shots/walk/final/010000.png", "mine")
    submit("walk", "{".".repeat(9999)}ax", "--changed 10000")
    expect played("walk") == "AA"
    wait(2m)
    expect played("walk") == "AX" and read_file("farm/shots/walk/final/010000.png") == "mine"
  })
}

test "a slow computer's rough render is canceled when the final picture comes" with scenarios {
  with_studio(() => {
    submit("walk", "a", "--frames 0")
    worker = start_worker("--on slow --on b")
    wait(2m)
    expect played("walk") == "A" and logged(worker, "rough 0 on slow canceled") == 1
  })
}

test "a shot at risk is finished before another gets its preview" with scenarios {
  with_studio(() => {
    submit("rush", "ab", "--frames 0-1 --due 5m")
    worker = start_worker("")
    wait(15s)
    submit("idle", "abcdefghijklmnop", "--frames 0-15")
    wait(210s)
    expect logged(worker, "rush: at risk") == 1
    expect logged(worker, "rush v1: finished") == 1 and played("idle") == ""
  })
}

test "a shot that's already late is finished before another gets its preview" with scenarios {
  with_studio(() => {
    submit("idle", "ab", "--frames 0-1")
    submit("late", "ab", "--frames 0-1 --due 1m")
    wait(2m)
    worker = start_worker("")
    wait(225s)
    expect played("late") == "AB" and played("idle") == "" and logged(worker, "late: at risk") == 1
  })
}

test "a computer that's down and a broken frame hold up nothing else" with scenarios {
  with_studio(() => {
    submit("walk", "!b?", "--frames 0-2")
    worker = start_worker("--on down --on b")
    wait(3m)
    expect played("walk") == "BBB" and logged(worker, "finished") == 0
    expect logged(worker, "it wrote no picture") > 0
    expect read_file("farm/logs/down.failed") == "no luck\n"
    submit("walk", "abc", "--changed 0,2")
    wait(4m)
    expect played("walk") == "ABC"
  })
}

test "a render that fails partway, or leaves an empty file, gives no picture" with scenarios {
  with_studio(() => {
    (drawing, reason) = each(("%", "exit code 3"), ("*", "killed by signal"), ("_", "it wrote no"))
    submit("walk", drawing, "--frames 0")
    worker = start_worker("")
    wait(5s)
    expect logged(worker, "final 0 on local failed: {reason}") > 0
    expect played("walk") == "" and logged(worker, "finished") == 0
  })
}

test "a canceled render that ignores SIGTERM is killed three seconds later" with scenarios {
  with_studio(() => {
    submit("walk", "a", "--frames 0")
    worker = start_worker("--on remote")
    wait(50s)
    submit("walk", "x", "--changed 0")
    expect consistently(2.9s, () => logged(worker, "canceled") == 0)
    expect becomes_true(1.3s, () => logged(worker, "canceled") == 1)
  })
}

test "a canceled render that carries on elsewhere can't write to a later one's file"
    with scenarios {
  with_studio(() => {
    submit("walk", "a", "--frames 0")
    worker = start_worker("--on remote")
    wait(5s)
    outdated = read_file("remote-output")
    submit("walk", "x", "--changed 0")
    if each(false, true) {
      kill_worker(worker)
      _ = start_worker("--on remote")
    }

    wait(6s)
    expect outdated is not none and read_file("remote-output") != outdated
  })
}

test "a render that hangs is stopped, and another computer does it" with scenarios {
  with_studio(() => {
    submit("walk", "ab", "--frames 0-1")
    worker = start_worker("--on b --on slow --timeout 2m")
    expect becomes_true(10m, () => played("walk") == "AB")
    expect logged(worker, "on slow failed: it took too long") > 0
  })
}

test "a worker that can't work says why" with scenarios {
  with_studio(() => {
    expect run_command("work farm --renderer render --on a --on a").exit_code == 2
    first = start_worker("")
    wait(1s)
    second = run_command("work farm --renderer render")
    expect second.exit_code == 1 and second.stderr.contains("another worker")
    Exec.only_scripts = true
    submit("walk", "a", "--frames 0")
    expect first.wait_for_exit(5s) == 1 and logged(first, "can't run render") == 1
  })
}

test "a shot shares the computers while it can, meets its deadline, and warns once" with scenarios {
  with_studio(() => {
    submit("promised", "abcdefgh", "--frames 0-7 --due 14m")
    submit("long", "a".repeat(400), "--frames 0-399")
    worker = start_worker("--on a --on b")
    for _ in 0..14 { wait(1m) }
    expect played("promised") == "ABCDEFGH" and logged(worker, "promised: at risk") == 1
    expect worker.stderr().cut_text("promised v1: finished").0.count("long v1: rough") > 30
  })
}
