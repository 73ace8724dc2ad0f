// The command `roughly computer`, run by the real main.
import server/scenarios {
  check_all_or_nothing, check_concurrent, main_host, read_file, run_command, write_file,
}
import ./studio { set_computer, with_studio }

test "a computer is on at 100 until it's set, and an option left out keeps its value"
    with scenarios {
  with_studio(() => {
    expect set_computer("desk") == "desk: speed 100, on\n"
    expect set_computer("tower --speed 200") == "tower: speed 200, on\n"
    expect set_computer("laptop --speed 40 --off") == "laptop: speed 40, off\n"
    expect set_computer("laptop --speed 1") == "laptop: speed 1, off\n"
    expect set_computer("laptop --on") == "laptop: speed 1, on\n"
    expect set_computer("tower --off") == "tower: speed 200, off\n"
    expect set_computer("tower --speed 1000 --on") == "tower: speed 1000, on\n"

    // As with the other commands, only the last use of an option is read.
    expect set_computer("laptop --speed 0 --speed 20") == "laptop: speed 20, on\n"
  })
}

table Mistake | arguments: Str                 | message: Str {
  too_fast    | "laptop --speed 1001 --on"     | "--speed"
  zero        | "laptop --speed 0"             | "--speed"
  negative    | "laptop --speed -20"           | "--speed"
  fraction    | "laptop --speed 1.5"           | "--speed"
  word        | "laptop --speed fast"          | "--speed"
  no_speed    | "laptop --on --speed"          | "--speed"
  both        | "laptop --speed 50 --on --off" | "--on and --off"
  bad_name    | "../laptop --on"               | "only letters"
}

test "a mistaken setting is explained, and saves nothing" (mistake: Mistake) with scenarios {
  with_studio(() => {
    if each(true, false) { _ = set_computer("laptop --speed 40 --off") }
    before = read_file("farm/computers.json")
    refused = run_command("computer farm {mistake.arguments}")
    expect refused.exit_code == 2 and refused.stdout == ""
    expect refused.stderr.contains(mistake.message)
    expect read_file("farm/computers.json") == before
  })
}

test "settings that can't be read are reported, and aren't overwritten" with scenarios {
  with_studio(() => {
    _ = set_computer("laptop --off")
    is_denied = each(true, false)
    if not is_denied { write_file("farm/computers.json", "\{") }
    before = read_file("farm/computers.json")
    if is_denied {
      main_host().edit_disk(disk => disk.denied = ["farm/computers.json"])
    }

    refused = run_command("computer farm tower --speed 200")
    expect refused.exit_code == 1 and refused.stderr.contains("computers")
    main_host().edit_disk(disk => disk.denied = [])
    expect read_file("farm/computers.json") == before
  })
}

const reads: List<Text> = ["computer farm laptop", "computer farm tower"]

test "two settings at once are both kept" with scenarios {
  with_studio(() => {
    for name in ["laptop", "tower"] { _ = set_computer(name) }
    other = each("computer farm laptop --speed 20", "computer farm tower --speed 120")
    check_concurrent("computer farm laptop --off", other, reads: reads)
  })
}

test "whatever fails, a setting is saved in full or not at all" with scenarios {
  with_studio(() => {
    for name in ["laptop", "tower --off"] { _ = set_computer(name) }
    check_all_or_nothing("computer farm laptop --speed 20 --off", reads: reads)
  })
}
