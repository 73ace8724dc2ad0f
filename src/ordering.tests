// The order in which a shot's submissions become versions.
import server/scenarios { HostProcess, set_disk_fault, start_command, wait, write_file }
import ./studio { played, start_worker, submit, with_studio }

// Starts a submission that holds up the others, until the disk's fault is cleared.
fn start_slow_copy() -> HostProcess {
  write_file("city.scene", "x")
  set_disk_fault(:stalled("city.scene"))
  start_command("submit farm city city.scene --frames 0")
}

test "a shot is finished from the later of two takes that waited for a big scene" with scenarios {
  with_studio(() => {
    submit("ball", " aaaa", "--frames 1-4")
    write_file("take2", " bbaa")
    write_file("take3", " bbcc")
    _ = start_slow_copy()
    wait(200ms)
    second = start_command("submit farm ball take2 --changed 1-2")
    wait(300ms)
    third = start_command("submit farm ball take3 --changed 3-4")
    wait(1s + 10ms * each(0..10))
    set_disk_fault(:ok)
    expect second.wait_for_exit(5s) == 0 and third.wait_for_exit(5s) == 0
    _ = start_worker("--on a --on b --on c --on d --on e")
    wait(3m)
    expect played("ball") == "BBCC"
  })
}
