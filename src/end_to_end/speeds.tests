// What a computer's speed changes, and what still goes by the clock.
import server/scenarios { becomes_true, wait }
import ./studio { logged, set_computer, start_worker, status, submit }
import ./timed_studio { with_timed_studio }

test "a render is timed as if at 100, by the speed that it started with, and logged by the clock"
    with scenarios {
  with_timed_studio(() => {
    _ = set_computer("laptop --speed 20")
    submit("walk", "9900 9900", "--frames 1-2")
    worker = start_worker("--on laptop")
    wait(2s)
    _ = set_computer("laptop --speed 1000")
    wait(5s)

    // The rough took 5.94 s at 20, which is 1.188 s at 100, and 21 times that is left.
    expect logged(worker, "rough 1 on laptop took 5.94") == 1
    expect status().contains("  25s  ")
  })
}

test "a timeout goes by the clock, whatever the speed" with scenarios {
  with_timed_studio(() => {
    _ = set_computer("tower --speed {each(1, 1000)}")
    submit("walk", "30000", "--frames 1")
    worker = start_worker("--on tower --timeout 10s")
    wait(12s)
    expect logged(worker, "rough 1 on tower took") == 1 and logged(worker, "failed") == 0
    expect becomes_true(2s, () => logged(worker, "it took too long") == 1)
  })
}

test "the fastest free computer gets the first render" with scenarios {
  with_timed_studio(() => {
    _ = set_computer("tower --speed 120")
    submit("walk", "3000", "--frames 1")
    worker = start_worker("--on laptop --on tower")
    wait(1s)
    expect logged(worker, "rough 1 on tower took") == 1
  })
}
