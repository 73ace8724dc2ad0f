// Renders that fail or hang, and what they cost the others.
import server/scenarios { becomes_true, read_file, wait }
import ./studio { logged, played, start_worker, submit, with_studio }
import ./timed_studio { with_timed_studio }

test "a computer that's down and a broken frame hold up nothing else" with scenarios {
  with_studio(() => {
    submit("walk", "!b?", "--frames 0-2")
    worker = start_worker("--on down --on b")
    wait(3m)
    expect played("walk") == "BBB" and logged(worker, "finished") == 0
    expect logged(worker, "it wrote no picture") > 0
    expect read_file("farm/logs/down.failed") == "no luck\n"
    submit("walk", "abc", "--changed 0,2")
    wait(4m)
    expect played("walk") == "ABC"
  })
}

test "a render that fails partway, or leaves an empty file, gives no picture" with scenarios {
  with_studio(() => {
    (drawing, reason) = each(("%", "exit code 3"), ("*", "killed by signal"), ("_", "it wrote no"))
    submit("walk", drawing, "--frames 0")
    worker = start_worker("")
    wait(5s)
    expect logged(worker, "final 0 on local failed: {reason}") > 0
    expect played("walk") == "" and logged(worker, "finished") == 0
  })
}

test "a render that hangs is stopped, and another computer does it" with scenarios {
  with_studio(() => {
    submit("walk", "ab", "--frames 0-1")
    worker = start_worker("--on b --on slow --timeout 2m")
    expect becomes_true(10m, () => played("walk") == "AB")
    expect logged(worker, "on slow failed: it took too long") > 0
  })
}

test "a late shot's slow crash costs another shot only two tries" with scenarios {
  with_timed_studio(() => {
    submit("late", "!4000", "--frames 1 --due 0s")
    submit("walk", "1000 ".repeat(20), "--frames 1-20")
    worker = start_worker("")

    // The renders take 30.4 s, and saving their pictures takes about a second.
    expect becomes_true(32s, () => logged(worker, "walk v1: finished") == 1)
    expect logged(worker, "late v1: final 1 on local failed") == 2

    // With nothing else to do, the computer goes straight back to it.
    expect becomes_true(4.5s, () => logged(worker, "late v1: final 1 on local failed") == 3)
  })
}

type Seconds = Int where 1 <= it <= 60
type Crashes = List<Seconds> where 1 <= it.size <= 3

test "after their first tries, crashes get a tenth of the time and one try more" (
  crashes: Crashes,
  due: Seconds?,
) with scenarios {
  set_time_limit(120s)
  with_timed_studio(() => {
    scene = crashes.map(seconds => "!{seconds * 1000}").join(" ")
    deadline = if due is some(seconds) { "{seconds}s" } else { "none" }
    submit("broken", scene, "--frames 1-{crashes.size} --due {deadline}")
    submit("walk", "9000 ".repeat(10), "--frames 1-10")
    worker = start_worker("")
    (work, first_tries) = (99s, 1.1s * crashes.sum())
    wait(work + first_tries + work / 9 + 1s * (crashes.max() else 0) + 1ms)
    expect logged(worker, "walk v1: finished") == 1
  })
}
