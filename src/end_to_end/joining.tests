// Several computers on one frame, when the real main runs them.
import server/scenarios { set_disk_fault, wait }
import ./signing_studio { Machine, all_three, final, gather, with_signing_studio }
import ./studio { logged, set_computer, start_worker, submit }

test "the first final is kept, and the frame's other renders are canceled" with scenarios {
  with_signing_studio(() => {
    submit("walk", "a", "--frames 0")
    worker = start_worker(all_three)
    gather()
    wait(10s)
    expect final(0) == "a by fast" and logged(worker, "walk v1: finished") == 1
    expect logged(worker, "on slow canceled") == 1 and logged(worker, "on middle canceled") == 1
    wait(3m)
    expect final(0) == "a by fast" and logged(worker, "failed") == 0
  })
}

test "a final that ends before it can be canceled doesn't replace the first" with scenarios {
  with_signing_studio(() => {
    submit("walk", "a", "--frames 0")
    worker = start_worker(all_three)
    gather()
    set_disk_fault(:stalled("farm/shots/walk/play.ffconcat"))
    wait(3m)
    set_disk_fault(:ok)
    wait(5s)
    expect final(0) == "a by fast" and logged(worker, "failed") == 0
    expect logged(worker, "came too late") + logged(worker, "canceled") == 2
  })
}

test "an edit of the frame cancels them all, and another edit cancels none" with scenarios {
  with_signing_studio(() => {
    submit("walk", "a", "--frames 0")
    worker = start_worker(all_three)
    gather()
    submit("walk", "a", "--changed none")
    wait(2s)
    expect logged(worker, "canceled") == 0
    submit("walk", "x", "--changed 0")
    wait(1.1s)
    for machine in Machine.all {
      expect logged(worker, "final 0 on {machine.name} canceled") == 1
    }

    wait(3m)
    expect final(0)?.starts_with("x") == true and logged(worker, "failed") == 0
  })
}

test "if one fails or is switched off, the others carry on" with scenarios {
  with_signing_studio(() => {
    is_crash = each(true, false)
    submit("walk", if is_crash { "F" } else { "a" }, "--frames 0")
    worker = start_worker(all_three)
    gather()
    if not is_crash { _ = set_computer("fast --off") }
    wait(30s)
    expect logged(worker, "failed") + logged(worker, "canceled") == 1 and final(0) is none
    wait(8s)
    expect final(0)?.ends_with("by middle") == true
    expect logged(worker, "on fast failed") == if is_crash { 1 } else { 0 }
  })
}
