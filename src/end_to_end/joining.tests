// Several computers on one frame, when the real main runs them.
import server/scenarios { read_file, remove_file, set_disk_fault, wait }
import ../computers { Speed }
import ./signing_studio { Machine, all_three, final, gather, with_signing_studio }
import ./studio { kill_worker, logged, set_computer, start_worker, submit }

test "the first final is kept, and the frame's other renders are canceled" with scenarios {
  with_signing_studio(() => {
    submit("walk", "a", "--frames 0")
    worker = start_worker(all_three)
    gather()
    wait(10s)
    expect final(0) == "a by fast" and logged(worker, "walk v1: finished") == 1
    expect logged(worker, "on slow canceled") == 1 and logged(worker, "on middle canceled") == 1
    wait(3m)
    expect final(0) == "a by fast" and logged(worker, "failed") == 0
  })
}

test "a final that ends before it can be canceled doesn't replace the first" with scenarios {
  with_signing_studio(() => {
    submit("walk", "a", "--frames 0")
    worker = start_worker(all_three)
    gather()
    set_disk_fault(:stalled("farm/shots/walk/play.ffconcat"))
    wait(3m)
    set_disk_fault(:ok)
    wait(5s)
    expect final(0) == "a by fast" and logged(worker, "failed") == 0
    expect logged(worker, "came too late") + logged(worker, "canceled") == 2
  })
}

test "an edit of the frame cancels them all, and another edit cancels none" with scenarios {
  with_signing_studio(() => {
    submit("walk", "a", "--frames 0")
    worker = start_worker(all_three)
    gather()
    submit("walk", "a", "--changed none")
    wait(2s)
    expect logged(worker, "canceled") == 0
    submit("walk", "x", "--changed 0")
    wait(1.1s)
    for machine in Machine.all {
      expect logged(worker, "final 0 on {machine.name} canceled") == 1
    }

    wait(3m)
    expect final(0)?.starts_with("x") == true and logged(worker, "failed") == 0
  })
}

test "if one fails or is switched off, the others carry on" with scenarios {
  with_signing_studio(() => {
    is_crash = each(true, false)
    submit("walk", if is_crash { "F" } else { "a" }, "--frames 0")
    worker = start_worker(all_three)
    gather()
    if not is_crash { _ = set_computer("fast --off") }
    wait(30s)
    expect logged(worker, "failed") + logged(worker, "canceled") == 1 and final(0) is none
    wait(8s)
    expect final(0)?.ends_with("by middle") == true
    expect logged(worker, "on fast failed") == if is_crash { 1 } else { 0 }
  })
}

type FewFrames = Int where 0 <= it <= 2
type Pause = Int where 0 <= it <= 30
type Step = change(FewFrames) | set(Machine, Speed) | switch(Machine) | pass(Pause) | restart
type Steps = List<Step> where it.size <= 12

test "however they're set, those that are off get nothing, and a final stays until it's edited" (
  steps: Steps,
  is_late: Bool,
) with scenarios {
  set_time_limit(120s)
  with_signing_studio(() => {
    var drawings = copy "aaa".bytes, kept = Map<Int, Text>(), off = Set<Machine>()
    submit("walk", "aaa", "--frames 0-2 --due {if is_late { "0s" } else { "none" }}")
    var worker = start_worker(all_three)
    gather()
    for number, step in steps {
      match step {
        :change(frame) => {
          drawings[frame] = 'b' + u8(number)
          kept.swap_remove(frame)
          submit("walk", drawings.utf8_lossy(), "--changed {frame}")
        }
        :set(machine, speed) => _ = set_computer("{machine.name} --speed {speed}")
        :switch(machine) => if off.swap_remove(machine) {
          _ = set_computer("{machine.name} --on")
        } else {
          _ = set_computer("{machine.name} --off")
          off.add(machine)

          // The worker makes this anew as it starts a render there.
          remove_file("farm/logs/{machine.name}.log")
        }
        :pass(seconds) => wait(1s * seconds)
        :restart => {
          expect logged(worker, "failed") == 0
          kill_worker(worker)
          worker = start_worker(all_three)
        }
      }

      for machine in off { expect read_file("farm/logs/{machine.name}.log") is none }
      for frame in 0..=2 {
        if kept.get(frame) is some(first) { expect final(frame) == first }
        if final(frame) is some(picture) {
          expect picture[0] == drawings[frame]
          kept[frame] = picture
        }
      }
    }

    _ = set_computer("fast --on --speed 1000")
    wait(3m)
    for frame in 0..=2 { expect final(frame)?.get(0) == drawings[frame] }
    expect logged(worker, "failed") == 0
  })
}
