// The order in which a shot's submissions become versions.
import server/scenarios {
  HostProcess, move_clock, read_file, set_disk_fault, start_command, wait, write_file,
}
import ./pausing { pause_at, pause_command_at_each }
import ./studio { played, start_worker, submit, with_studio }

// Starts a submission that holds up the others, until the disk's fault is cleared.
fn start_slow_copy() -> HostProcess {
  write_file("city.scene", "x")
  set_disk_fault(:stalled("city.scene"))
  start_command("submit farm city city.scene --frames 0")
}

test "a shot is finished from the later of two takes that waited for a big scene" with scenarios {
  with_studio(() => {
    submit("ball", " aaaa", "--frames 1-4")
    write_file("take2", " bbaa")
    write_file("take3", " bbcc")
    _ = start_slow_copy()
    wait(200ms)
    second = start_command("submit farm ball take2 --changed 1-2")
    wait(300ms)
    third = start_command("submit farm ball take3 --changed 3-4")
    wait(1s + 10ms * each(0..10))
    set_disk_fault(:ok)
    expect second.wait_for_exit(5s) == 0 and third.wait_for_exit(5s) == 0
    _ = start_worker("--on a --on b --on c --on d --on e")
    wait(3m)
    expect played("ball") == "BBCC"
  })
}

fn start_take(number: Int) -> HostProcess {
  write_file("take{number}", "{number}")
  start_command("submit farm ball take{number} --frames 0 --changed all")
}

fn is_version(version: Int, number: Int) -> Bool {
  read_file("farm/shots/ball/scenes/v{version}-take{number}") == "{number}"
}

type Gap = Int where 100 <= it <= 2000
type Mishap = refused | unreadable | killed

// A submission that should land, and what comes just before it.
data Take { gap_ms: Gap, mishap: Mishap?, clock_goes_back: Bool }

type Takes = List<Take> where 2 <= it.size <= 5

test "however many wait, and whichever drop out, the rest become versions in order" (takes: Takes)
    with scenarios {
  set_time_limit(120s)
  with_studio(() => {
    _ = start_slow_copy()
    var started = List<HostProcess>(), doomed = List<HostProcess>()
    for number, one in takes {
      match one.mishap {
        some(:refused) => _ = start_command("submit farm ball city.scene")
        some(:unreadable) => _ = start_command("submit farm ball nothing --frames 0 --changed all")
        some(:killed) => doomed.push(start_take(9))
        none => {}
      }

      wait(1ms * one.gap_ms)
      if one.clock_goes_back { move_clock(-1h) }
      started.push(start_take(number))
      wait(100ms)
    }

    for submitter in doomed { submitter.signal(:kill) }
    set_disk_fault(:ok)
    for number, submitter in started {
      expect submitter.wait_for_exit(5s) == 0 and is_version(number + 1, number)
    }
  })
}

test "wherever a submission is held up, it doesn't land on top of a later one" with scenarios {
  set_time_limit(120s)
  run_as_written()
  with_studio(() => {
    submit("ball", "a", "--frames 0")
    (earlier, paused) = pause_command_at_each(
      () => {
        started = start_take(1)
        _ = started.wait_for_exit(5s)
        started
      },
      operation => {
        wait(300ms)
        started = start_take(2)
        wait(2s)
        (operation, started)
      },
    )

    (operation, later) = paused else return
    expect later.wait_for_exit(5s) == 0

    // If it's held up before it has left any sign of itself, it can only give way.
    if earlier.exit_code() == 0 {
      expect is_version(2, 1) and is_version(3, 2)
    } else {
      expect earlier.exit_code() == 2 and earlier.stderr().contains("a later submission")
      expect operation <= 15 and is_version(2, 2) and not is_version(3, 1)
    }
  })
}

test "one that's slow to join the queue still goes before a later one that's being copied"
    with scenarios {
  with_studio(() => {
    submit("ball", "a", "--frames 0")
    write_file("take2", "2")
    set_disk_fault(:stalled("take2"))
    (earlier, later) = pause_at(
      1,
      () => {
        started = start_take(1)
        wait(3s)
        started
      },
      () => {
        wait(300ms)
        started = start_take(2)
        wait(1s)
        started
      },
    )

    set_disk_fault(:ok)
    expect earlier.wait_for_exit(5s) == 0 and later?.wait_for_exit(5s) == 0
    expect is_version(2, 1) and is_version(3, 2)
  })
}

test "a submission isn't refused because the clock was set back after the last" with scenarios {
  with_studio(() => {
    submit("ball", "a", "--frames 0")
    move_clock(-5s)
    _ = start_slow_copy()
    wait(1s)
    next = start_take(1)
    wait(10s)
    set_disk_fault(:ok)
    expect next.wait_for_exit(5s) == 0 and is_version(2, 1)
  })
}

test "a slow submission doesn't land on top of a later one" with scenarios {
  with_studio(() => {
    submit("walk", "a", "--frames 0")
    write_file("big.scene", "b")
    write_file("walk.scene", "c")
    set_disk_fault(:stalled("big.scene"))
    slow = start_command("submit farm walk big.scene --changed 0")
    wait(1s)
    later = start_command("submit farm walk walk.scene --changed 0")
    wait(1s)
    set_disk_fault(:ok)
    expect slow.wait_for_exit(5s) == 0 and later.wait_for_exit(5s) == 0
    _ = start_worker("")
    wait(2m)
    expect played("walk") == "C"
  })
}
