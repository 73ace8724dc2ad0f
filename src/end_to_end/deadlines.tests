// Whether shots are finished in time.
import server/scenarios { becomes_true, wait }
import ./studio {
  import_finals, logged, played, set_computer, start_worker, submit, with_studio, write_finals,
}
import ./timed_studio { with_timed_studio }

test "a shot with a light start and a heavy end meets its deadline" with scenarios {
  set_time_limit(120s)
  with_timed_studio(() => {
    submit("blast", "100 ".repeat(10) + "2000 ".repeat(10), "--frames 1-20 --due 30s")
    submit("long", "1000 ".repeat(400), "--frames 1-400")
    worker = start_worker("")
    expect becomes_true(30s, () => logged(worker, "blast v1: finished") == 1)
  })
}

test "a hopeless shot doesn't sink a small one" with scenarios {
  with_timed_studio(() => {
    submit("big", "2000 ".repeat(50), "--frames 1-50 --due 5s")
    submit("small", "1000 ".repeat(5), "--frames 1-5 --due 15s")
    worker = start_worker("--on a --on b")
    expect becomes_true(15s, () => logged(worker, "small v1: finished") == 1)
    expect becomes_true(1m, () => logged(worker, "big v1: finished") == 1)
  })
}

test "a slow laptop doesn't make a shot late that the tower could do alone" with scenarios {
  set_time_limit(120s)
  with_timed_studio(() => {
    for setting in ["tower --speed 120", "laptop --speed 20"] { _ = set_computer(setting) }
    submit("rush", "3000 ".repeat(8), "--frames 1-8 --due 30s")
    submit("long", "{each(500, 1000, 3000)} ".repeat(400), "--frames 1-400")
    worker = start_worker(each("--on laptop --on tower", "--on tower --on laptop"))
    expect becomes_true(29.9s, () => logged(worker, "rush v1: finished") == 1)
  })
}

test "a shot whose odd frames were imported meets its deadline" with scenarios {
  with_timed_studio(() => {
    submit("long", "1000 ".repeat(2400), "--frames 1-2400")
    submit("ball", "1000 ".repeat(16), "--frames 1-16 --due 25s")
    write_finals("cloud", " a".repeat(8))
    _ = import_finals("ball", "cloud", 1)
    worker = start_worker("")
    expect becomes_true(24.9s, () => logged(worker, "ball v1: finished") == 1)
  })
}

test "a shot that was imported whole and then edited meets its deadline" with scenarios {
  with_timed_studio(() => {
    submit("long", "1000 ".repeat(2400), "--frames 1-2400")
    submit("ball", "1000 ".repeat(16), "--frames 1-16")
    write_finals("cloud", " " + "a".repeat(16))
    _ = import_finals("ball", "cloud", 1)
    submit("ball", "1000 ".repeat(16), "--changed 3-7 --due 15s")
    worker = start_worker("")
    expect becomes_true(14.9s, () => logged(worker, "ball v2: finished") == 1)
  })
}

test "a shot at risk is finished before another gets its preview" with scenarios {
  with_studio(() => {
    submit("rush", "ab", "--frames 0-1 --due 5m")
    worker = start_worker("")
    wait(15s)
    submit("idle", "abcdefghijklmnop", "--frames 0-15")
    wait(210s)
    expect logged(worker, "rush: at risk") == 1
    expect logged(worker, "rush v1: finished") == 1 and played("idle") == ""
  })
}

test "a shot that's already late is finished before another gets its preview" with scenarios {
  with_studio(() => {
    submit("idle", "ab", "--frames 0-1")
    submit("late", "ab", "--frames 0-1 --due 1m")
    wait(2m)
    worker = start_worker("")
    wait(225s)
    expect played("late") == "AB" and played("idle") == "" and logged(worker, "late: at risk") == 1
  })
}

test "a shot shares the computers while it can, meets its deadline, and warns once" with scenarios {
  with_studio(() => {
    submit("promised", "abcdefgh", "--frames 0-7 --due 14m")
    submit("long", "a".repeat(400), "--frames 0-399")
    worker = start_worker("--on a --on b")
    for _ in 0..14 { wait(1m) }
    expect played("promised") == "ABCDEFGH" and logged(worker, "promised: at risk") == 1
    expect worker.stderr().cut_text("promised v1: finished").0.count("long v1: rough") > 30
  })
}
