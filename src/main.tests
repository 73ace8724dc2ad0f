// The command line of `submit`, and the messages and exit codes for what can't be read. The other
// tests that run the real main are in end_to_end/.
import server/scenarios { CommandResult, main_host, read_file, run_command, write_file }
import ./end_to_end/studio { status }
import ./end_to_end/written_shots { grow_ball, write_ball }

fn with_tool(scene: fn()) {
  scenarios.run(main, autostart: false, files: [("art/walk.blend", "first")], scene)
}

fn submit_walk(options: Str) -> CommandResult {
  run_command("submit farm walk art/walk.blend {options}")
}

test "each submission keeps its own copy of the scene" with scenarios {
  with_tool(() => {
    expect submit_walk("--frames 1-9").stdout == "walk v1: kept 0 pictures, discarded 0\n"
    write_file("art/walk.blend", "second")
    expect submit_walk("--changed 2-3").stdout == "walk v2: kept 0 pictures, discarded 0\n"
    expect read_file("farm/shots/walk/scenes/v1-walk.blend") == "first"
    expect read_file("farm/shots/walk/scenes/v2-walk.blend") == "second"
  })
}

test "a deadline is counted from when the shot is submitted" with scenarios {
  with_tool(() => {
    expect submit_walk("--frames 1-9 --due 90s").exit_code == 0
    expect status().contains("in 1m30s")
  })
}

table Mistake  | options: Str                 | message: Str {
  no_changed   | ""                           | "say which frames changed"
  bad_changed  | "--changed 5-2"              | "--changed has to be"
  none_and_one | "--changed 5 --changed none" | "--changed has to be"
  outside      | "--changed 12-20"            | "12-20, which isn't in the shot"
  unlisted_cut | "--changed 9 --frames 1-7"   | "cuts frame 8"
  bad_frames   | "--changed all --frames 9-1" | "rising range"
  bad_due      | "--changed all --due 17:00"  | "--due has to be"
  endless_due  | "--changed all --due 9000y"  | "--due has to be"
  bad_fps      | "--changed all --fps 0"      | "--fps"
}

test "a mistaken submission is explained, and changes nothing" (mistake: Mistake) with scenarios {
  with_tool(() => {
    expect submit_walk("--frames 1-9").exit_code == 0
    before = read_file("farm/shots/walk/shot.json")
    refused = submit_walk(mistake.options)
    expect refused.exit_code == 2 and refused.stderr.contains(mistake.message)
    expect read_file("farm/shots/walk/shot.json") == before
    expect read_file("farm/.submitting/scene") is none
  })
}

test "a shot needs a plain name, and a scene that can be read" with scenarios {
  with_tool(() => {
    expect run_command("submit farm ../walk art/walk.blend --frames 1").exit_code == 2
    expect run_command("submit farm walk art/run.blend --frames 1") == CommandResult {
      exit_code: 1,
      stderr: "roughly: \"art/run.blend\": no such file or folder\n",
    }

    expect read_file("farm/shots/walk/shot.json") is none
  })
}

test "a damaged record is reported, and isn't overwritten" with scenarios {
  with_tool(() => {
    expect submit_walk("--frames 1-9").exit_code == 0
    write_file("farm/shots/walk/shot.json", "\{")
    refused = submit_walk("--frames 1-9 --changed all")
    expect refused.exit_code == 1 and refused.stderr.contains("the record of walk is damaged")
    expect read_file("farm/shots/walk/shot.json") == "\{"
  })
}

test "a record that can't be opened isn't taken for a missing one" with scenarios {
  with_tool(() => {
    expect submit_walk("--frames 1-9").exit_code == 0
    main_host().edit_disk(disk => disk.denied = ["farm/shots/walk/shot.json"])
    for refused in [submit_walk("--changed 1"), run_command("status farm")] {
      expect refused.exit_code == 1 and refused.stderr.contains("shot.json")
    }
  })
}

test "status shows the other shots if one is damaged, and needs a farm" with scenarios {
  with_tool(() => {
    expect run_command("status farm").exit_code == 1
    expect submit_walk("--frames 1-9").exit_code == 0
    expect run_command("submit farm run art/walk.blend --frames 1").exit_code == 0
    expect run_command("status farm").exit_code == 0
    write_file("farm/shots/run/shot.json", "")
    shown = run_command("status farm")
    expect shown.exit_code == 1 and shown.stderr.contains("the record of run is damaged")
    expect shown.stdout.contains("walk v1  .........")
  })
}

test "a second --frames is refused, and nothing is saved" with scenarios {
  with_tool(() => {
    refused = submit_walk("--frames 1-10 --frames 20-23")
    expect refused.exit_code == 2 and refused.stdout == "" and refused.stderr.contains("--frames")
    expect submit_walk("--frames 1-23").stdout == "walk v1: kept 0 pictures, discarded 0\n"
  })
}

test "a scene may be named --frames, and the last of another repeated option counts"
    with scenarios {
  with_tool(() => {
    write_file("--frames", "first")
    expect run_command("submit farm walk --frames 1 --due 1h --due 90s -- --frames").exit_code == 0
    expect status().contains("in 1m30s")
  })
}

type FewFrames = Int where 0 <= it <= 5
data Typed { first: FewFrames, more: FewFrames, is_joined: Bool }

test "no --frames is ignored: one is the shot's frames, and several are refused" (
  typed: List<Typed>,
  is_new: Bool,
) with scenarios {
  with_tool(() => {
    if not is_new { expect submit_walk("--frames 1-9").exit_code == 0 }
    before = read_file("farm/shots/walk/shot.json")
    options = typed.map(one => {
      "--frames{if one.is_joined { "=" } else { " " }}{one.first}-{one.first + one.more}"
    })

    submitted = submit_walk(options.join(" --fps 24 ") + " --changed all")
    if typed is [one] {
      expect submitted.exit_code == 0
      expect status().contains(" 0/{one.more + 1} ")
    } else if typed.size > 1 {
      expect submitted.exit_code == 2 and submitted.stderr.contains("--frames")
      expect read_file("farm/shots/walk/shot.json") == before
      expect read_file("farm/.submitting/scene") is none
    }
  })
}

test "one range that's missing or mistyped is refused, though the others are right" with scenarios {
  with_tool(() => {
    write_ball()
    for (options, message) in [("--frames 1-2 --changed 4", "cuts"), ("--changed 2,9-12", "9-12")] {
      refused = run_command("submit farm ball s.txt {options}")
      expect refused.exit_code == 2 and refused.stdout == "" and refused.stderr.contains(message)
    }

    grow_ball()
  })
}
