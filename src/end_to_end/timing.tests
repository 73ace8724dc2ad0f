// Whether shots are finished in time, when the real main runs renders of many different lengths.
import server/scenarios { becomes_true, wait }
import ./studio { import_finals, logged, set_computer, start_worker, status, submit, write_finals }
import ./timed_studio { with_timed_studio }

test "a shot with a light start and a heavy end meets its deadline" with scenarios {
  set_time_limit(120s)
  with_timed_studio(() => {
    submit("blast", "100 ".repeat(10) + "2000 ".repeat(10), "--frames 1-20 --due 30s")
    submit("long", "1000 ".repeat(400), "--frames 1-400")
    worker = start_worker("")
    expect becomes_true(30s, () => logged(worker, "blast v1: finished") == 1)
  })
}

test "a late shot's slow crash costs another shot only two tries" with scenarios {
  with_timed_studio(() => {
    submit("late", "!4000", "--frames 1 --due 0s")
    submit("walk", "1000 ".repeat(20), "--frames 1-20")
    worker = start_worker("")

    // The renders take 30.4 s, and saving their pictures takes about a second.
    expect becomes_true(32s, () => logged(worker, "walk v1: finished") == 1)
    expect logged(worker, "late v1: final 1 on local failed") == 2

    // With nothing else to do, the computer goes straight back to it.
    expect becomes_true(4.5s, () => logged(worker, "late v1: final 1 on local failed") == 3)
  })
}

type Seconds = Int where 1 <= it <= 60
type Crashes = List<Seconds> where 1 <= it.size <= 3

test "after their first tries, crashes get a tenth of the time and one try more" (
  crashes: Crashes,
  due: Seconds?,
) with scenarios {
  set_time_limit(120s)
  with_timed_studio(() => {
    scene = crashes.map(seconds => "!{seconds * 1000}").join(" ")
    deadline = if due is some(seconds) { "{seconds}s" } else { "none" }
    submit("broken", scene, "--frames 1-{crashes.size} --due {deadline}")
    submit("walk", "9000 ".repeat(10), "--frames 1-10")
    worker = start_worker("")
    (work, first_tries) = (99s, 1.1s * crashes.sum())
    wait(work + first_tries + work / 9 + 1s * (crashes.max() else 0) + 1ms)
    expect logged(worker, "walk v1: finished") == 1
  })
}

test "a hopeless shot doesn't sink a small one" with scenarios {
  with_timed_studio(() => {
    submit("big", "2000 ".repeat(50), "--frames 1-50 --due 5s")
    submit("small", "1000 ".repeat(5), "--frames 1-5 --due 15s")
    worker = start_worker("--on a --on b")
    expect becomes_true(15s, () => logged(worker, "small v1: finished") == 1)
    expect becomes_true(1m, () => logged(worker, "big v1: finished") == 1)
  })
}

test "a render is timed as if at 100, by the speed that it started with, and logged by the clock"
    with scenarios {
  with_timed_studio(() => {
    _ = set_computer("laptop --speed 20")
    submit("walk", "9900 9900", "--frames 1-2")
    worker = start_worker("--on laptop")
    wait(2s)
    _ = set_computer("laptop --speed 1000")
    wait(5s)

    // The rough took 5.94 s at 20, which is 1.188 s at 100, and 21 times that is left.
    expect logged(worker, "rough 1 on laptop took 5.94") == 1
    expect status().contains("  25s  ")
  })
}

test "a timeout goes by the clock, whatever the speed" with scenarios {
  with_timed_studio(() => {
    _ = set_computer("tower --speed {each(1, 1000)}")
    submit("walk", "30000", "--frames 1")
    worker = start_worker("--on tower --timeout 10s")
    wait(12s)
    expect logged(worker, "rough 1 on tower took") == 1 and logged(worker, "failed") == 0
    expect becomes_true(2s, () => logged(worker, "it took too long") == 1)
  })
}

test "the fastest free computer gets the first render" with scenarios {
  with_timed_studio(() => {
    _ = set_computer("tower --speed 120")
    submit("walk", "3000", "--frames 1")
    worker = start_worker("--on laptop --on tower")
    wait(1s)
    expect logged(worker, "rough 1 on tower took") == 1
  })
}

test "a slow laptop doesn't make a shot late that the tower could do alone" with scenarios {
  set_time_limit(120s)
  with_timed_studio(() => {
    for setting in ["tower --speed 120", "laptop --speed 20"] { _ = set_computer(setting) }
    submit("rush", "3000 ".repeat(8), "--frames 1-8 --due 30s")
    submit("long", "{each(500, 1000, 3000)} ".repeat(400), "--frames 1-400")
    worker = start_worker(each("--on laptop --on tower", "--on tower --on laptop"))
    expect becomes_true(29.9s, () => logged(worker, "rush v1: finished") == 1)
  })
}

test "a shot whose odd frames were imported meets its deadline" with scenarios {
  with_timed_studio(() => {
    submit("long", "1000 ".repeat(2400), "--frames 1-2400")
    submit("ball", "1000 ".repeat(16), "--frames 1-16 --due 25s")
    write_finals("cloud", " a".repeat(8))
    _ = import_finals("ball", "cloud", 1)
    worker = start_worker("")
    expect becomes_true(24.9s, () => logged(worker, "ball v1: finished") == 1)
  })
}

test "a shot that was imported whole and then edited meets its deadline" with scenarios {
  with_timed_studio(() => {
    submit("long", "1000 ".repeat(2400), "--frames 1-2400")
    submit("ball", "1000 ".repeat(16), "--frames 1-16")
    write_finals("cloud", " " + "a".repeat(16))
    _ = import_finals("ball", "cloud", 1)
    submit("ball", "1000 ".repeat(16), "--changed 3-7 --due 15s")
    worker = start_worker("")
    expect becomes_true(14.9s, () => logged(worker, "ball v2: finished") == 1)
  })
}
