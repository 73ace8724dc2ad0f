// Submissions that meet another command, a failure or a slow disk.
import server/scenarios {
  check_all_or_nothing, check_concurrent, main_host, read_file, set_disk_fault, start_command, wait,
  write_file,
}
import ./studio { Pause, finish_walk, logged, played, start_worker, status, submit, with_studio }

table Concurrent | arguments: Str {
  change_first   | "submit farm walk walk.scene --changed 0"
  change_last    | "submit farm walk walk.scene --changed 2"
  look           | "status farm"
}

test "two commands at once act as if one ran after the other" (
  first: Concurrent,
  second: Concurrent,
) with scenarios {
  set_time_limit(120s)
  with_studio(() => {
    finish_walk()
    check_concurrent(first.arguments, second.arguments, reads: ["status farm"])
  })
}

test "whatever fails, a submission is made in full or not at all" with scenarios {
  set_time_limit(120s)
  with_studio(() => {
    finish_walk()
    write_file("walk.scene", "axc")
    check_all_or_nothing("submit farm walk walk.scene --changed 1", reads: ["status farm"])
  })
}

test "a discarded picture doesn't come back after a power cut" with scenarios {
  with_studio(() => {
    finish_walk()
    submit("walk", "axc", "--changed 1")
    main_host().edit_disk(disk => disk.restart(each(0..10)))
    expect read_file("farm/shots/walk/final/0001.png") is none and played("walk") == "AAC"
  })
}

test "the worker carries on while a scene is slow to copy" with scenarios {
  with_studio(() => {
    submit("walk", "abcd", "--frames 0-3")
    worker = start_worker("")
    write_file("big.scene", "x")
    wait(5s)
    set_disk_fault(:stalled("big.scene"))
    submitter = start_command("submit farm big big.scene --frames 0")
    wait(40s)
    expect played("walk") == "abcd" and logged(worker, "took 10") == 4
    set_disk_fault(:ok)
    expect submitter.wait_for_exit(5s) == 0
  })
}

test "a slow submission doesn't change what the worker does meanwhile, or what renders cost" (
  begins: Pause,
  lasts: Pause,
  is_same_shot: Bool,
) with scenarios {
  set_time_limit(120s)
  with_studio(() => {
    submit("walk", "ab", "--frames 0-1")
    worker = start_worker("--on a --on slow --timeout 101s")
    write_file("big.scene", "ab")
    wait(1s * begins)
    set_disk_fault(:stalled("big.scene"))
    name = if is_same_shot { "walk" } else { "big" }
    submitter = start_command("submit farm {name} big.scene --frames 0-1 --changed none")
    wait(1s * max(lasts + 1, 103 - begins))
    expect logged(worker, "on slow failed: it took too long") > 0
    expect status().contains("walk v1")
    set_disk_fault(:ok)
    expect submitter.wait_for_exit(5s) == 0
    wait(2m)
    expect logged(worker, "on a took") == logged(worker, "took 10.") + logged(worker, "took 100.")
  })
}
