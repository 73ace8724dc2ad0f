// Switching computers off and on while the real main works.
import server/scenarios {
  becomes_true, main_host, read_file, remove_file, set_disk_fault, wait, write_file,
}
import ../computers { Speed }
import ./signing_studio { Machine, all_three, final, gather, with_signing_studio }
import ./studio {
  kill_worker, logged, played, set_computer, start_worker, stop_worker, submit, with_studio,
}

// The worker makes a computer's log as it starts a render there.
fn has_started(computer: Str) -> Bool { read_file("farm/logs/{computer}.log") is not none }

test "switching a computer off cancels its render within a second, which is no failure"
    with scenarios {
  with_studio(() => {
    submit("walk", "a", "--frames 0")
    worker = start_worker("--on a")
    wait(20s + 250ms * each(0..4))
    _ = set_computer("a --off")
    expect becomes_true(1.1s, () => logged(worker, "final 0 on a canceled") == 1)
    remove_file("farm/logs/a.log")
    wait(2m)
    expect not has_started("a") and played("walk") == "a"
    _ = set_computer("a --on")
    expect becomes_true(1.1s, () => has_started("a"))
    wait(101s)
    expect played("walk") == "A" and logged(worker, "failed") == 0
  })
}

test "a computer stays off after a restart, and one that the worker wasn't given isn't used"
    with scenarios {
  with_studio(() => {
    for setting in ["a --off", "other --speed 1000 --on"] { _ = set_computer(setting) }
    submit("walk", "ab", "--frames 0-1 --due 1s")
    worker = start_worker("--on a --on b")
    wait(15s)
    if each(true, false) { stop_worker(worker) } else { kill_worker(worker) }
    main_host().edit_disk(disk => disk.restart(0))
    _ = start_worker("--on a --on b")
    wait(4m)
    expect played("walk") == "AB" and not has_started("a") and not has_started("other")
  })
}

test "no render starts while the settings can't be read, and those under way carry on"
    with scenarios {
  with_studio(() => {
    _ = set_computer("a --off")
    settings = read_file("farm/computers.json") else panic("they were saved")
    submit("walk", "ab", "--frames 0-1")
    var worker = start_worker("--on a --on b")
    wait(5s)
    write_file("farm/computers.json", "damaged")
    wait(1m)
    expect played("walk") == "aa" and logged(worker, "no render can start") == 1
    if each(true, false) {
      stop_worker(worker)
      worker = start_worker("--on a --on b")
      wait(1m)
    }

    expect played("walk") == "aa" and read_file("farm/computers.json") == "damaged"
    write_file("farm/computers.json", settings)
    wait(4m)
    expect played("walk") == "AB" and logged(worker, "renders can start again") == 1
    expect not has_started("a")
  })
}

test "whatever the worker is doing, no render starts on a computer once it's been switched off"
    with scenarios {
  set_time_limit(120s)
  run_as_written()
  with_studio(() => {
    submit("walk", "a", "--frames 0")

    // On a slow disk, the command ends at each of the worker's steps in turn, up to its first
    // render.
    set_disk_fault(:slow(50ms))
    steps = each(0..=100)
    _ = start_worker("--on a")
    wait(50ms * steps)
    _ = set_computer("a --off")
    had_started = has_started("a")
    if steps is 0 | 100 { expect had_started == (steps == 100) }
    wait(15s)
    expect has_started("a") == had_started and played("walk") == ""
  })
}

type FewFrames = Int where 0 <= it <= 2
type Pause = Int where 0 <= it <= 30
type Step = change(FewFrames) | set(Machine, Speed) | switch(Machine) | pass(Pause) | restart
type Steps = List<Step> where it.size <= 12

test "however they're set, those that are off get nothing, and a final stays until it's edited" (
  steps: Steps,
  is_late: Bool,
) with scenarios {
  set_time_limit(120s)
  with_signing_studio(() => {
    var drawings = copy "aaa".bytes, kept = Map<Int, Text>(), off = Set<Machine>()
    submit("walk", "aaa", "--frames 0-2 --due {if is_late { "0s" } else { "none" }}")
    var worker = start_worker(all_three)
    gather()
    for number, step in steps {
      match step {
        :change(frame) => {
          drawings[frame] = 'b' + u8(number)
          kept.swap_remove(frame)
          submit("walk", drawings.utf8_lossy(), "--changed {frame}")
        }
        :set(machine, speed) => _ = set_computer("{machine.name} --speed {speed}")
        :switch(machine) => if off.swap_remove(machine) {
          _ = set_computer("{machine.name} --on")
        } else {
          _ = set_computer("{machine.name} --off")
          off.add(machine)

          // The worker makes this anew as it starts a render there.
          remove_file("farm/logs/{machine.name}.log")
        }
        :pass(seconds) => wait(1s * seconds)
        :restart => {
          expect logged(worker, "failed") == 0
          kill_worker(worker)
          worker = start_worker(all_three)
        }
      }

      for machine in off { expect not has_started(machine.name) }
      for frame in 0..=2 {
        if kept.get(frame) is some(first) { expect final(frame) == first }
        if final(frame) is some(picture) {
          expect picture[0] == drawings[frame]
          kept[frame] = picture
        }
      }
    }

    _ = set_computer("fast --on --speed 1000")
    wait(3m)
    for frame in 0..=2 { expect final(frame)?.get(0) == drawings[frame] }
    expect logged(worker, "failed") == 0
  })
}
