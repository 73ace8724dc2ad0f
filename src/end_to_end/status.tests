// What status says of the computers, and which of them it counts on.
import server/scenarios { read_file, remove_file, run_command, set_disk_fault, wait, write_file }
import ./studio {
  Pause, finish_walk, import_finals, set_computer, start_worker, status, stop_worker, submit,
  with_studio,
}
import ./written_shots { grow_ball, write_ball, write_blast }

test "until a worker has run, status goes by the computers that have been set" with scenarios {
  with_studio(() => {
    write_blast()
    expect set_computer("tower --speed 200") == "tower: speed 200, on\n"
    expect set_computer("laptop --speed 40 --off") == "laptop: speed 40, off\n"
    expect run_command("computer farm laptop --speed 1001 --on").exit_code == 2
    expect run_command("computer farm tower --speed 50 --on --off").exit_code == 2
    expect run_command("submit farm blast s.txt --changed none --due 12645s").stdout
      == "blast v2: kept 4 pictures, discarded 0\n"
    expect status() == """
      SHOT      FRAMES  FINAL  ROUGH  WORK LEFT       DUE  STATE
      blast v2  #+++      1/4      3      4h06m  in 3h30m  at risk

      laptop: speed 40, off
      tower: speed 200, on
      all done in 2h03m

      """
    expect set_computer("laptop --on") == "laptop: speed 40, on\n"
    expect status() == """
      SHOT      FRAMES  FINAL  ROUGH  WORK LEFT       DUE  STATE
      blast v2  #+++      1/4      3      4h06m  in 3h30m  unfinished

      laptop: speed 40, on
      tower: speed 200, on
      all done in 1h42m

      """
  })
}

// The lines of status that are about a computer.
fn listed() -> List<Text> {
  status().lines().filter(line => line.contains(": speed")).map(line => copy line)
}

test "status lists the last worker's computers, with their settings as of now" with scenarios {
  with_studio(() => {
    _ = set_computer("other --speed 300")
    submit("walk", "abcdefghi", "--frames 0-8")
    expect listed() == ["other: speed 300, on"]
    worker = start_worker("--on down --on b")
    wait(15s)
    expect listed() == ["b: speed 100, on", "down: speed 100, failing"]
    stop_worker(worker)
    for setting in ["b --speed 50", "down --off"] { _ = set_computer(setting) }
    expect listed() == ["b: speed 50, on", "down: speed 100, off"]
    _ = start_worker("")
    wait(1s)
    expect listed() == ["local: speed 100, on"]
  })
}

test "status counts only the computers that work" with scenarios {
  with_studio(() => {
    submit("walk", "abcdefghi", "--frames 0-8 --due 16m")
    _ = start_worker("--on a --on {each("b", "down")}")
    wait(15s)
    is_short = read_file("farm/logs/down.failed") is not none
    expect status().contains("at risk") == is_short
  })
}

test "status counts all the computers, though the disk was full as the worker started"
    with scenarios {
  with_studio(() => {
    finish_walk()
    write_file("farm/roster.json", `{"names":["a"],"failing":[]}`)
    set_disk_fault(:full)
    _ = start_worker("--on a --on b --on c")
    wait(5s)
    set_disk_fault(:ok)
    wait(1m)

    // Three computers need 4m23s, with the margins, and one would need 8m58s.
    submit("walk", "xyz", "--changed all --due 6m")
    expect status().contains("unfinished")
  })
}

test "whatever becomes of the worker's roster, status has it right a minute later" (
  contents: List<u8>?,
  after: Pause,
) with scenarios {
  set_time_limit(120s)
  with_studio(() => {
    finish_walk()
    _ = start_worker("--on a --on b --on c")
    wait(1s + 1s * after)
    if contents is some(bytes) {
      write_file("farm/roster.json", bytes)
    } else {
      remove_file("farm/roster.json")
    }

    wait(62s)
    submit("walk", "xyz", "--changed all --due 6m")
    expect status().contains("unfinished")
  })
}

test "neither a failing computer nor a damaged shot counts in when all will be done"
    with scenarios {
  with_studio(() => {
    write_ball()
    grow_ball()
    write_file("cloud/3.png", "bought\n")
    _ = import_finals("ball", "cloud", 1)
    write_file("farm/roster.json", `{"names":["tower","desk"],"failing":["tower"]}`)
    shown = """
      SHOT     FRAMES  FINAL  ROUGH  WORK LEFT  DUE  STATE
      ball v2  #.#...    2/6      0        44s    -  unfinished

      desk: speed 100, on
      tower: speed 100, failing
      all done in 44s

      """
    expect status() == shown

    write_file("farm/shots/bad/shot.json", "\{")
    refused = run_command("submit farm bad s.txt --frames 1-2 --changed all")
    expect refused.exit_code == 1 and refused.stdout == "" and refused.stderr.contains("damaged")
    partial = run_command("status farm")
    expect partial.exit_code == 1 and partial.stdout == shown and partial.stderr.contains("damaged")
  })
}
