// Importing finals through the real main, with no worker.
import file_details
import io
import server/scenarios {
  CommandResult, main_host, read_file, remove_file, run_command, write_file,
}
import ./studio { import_finals, played, status, submit, with_studio, write_finals }
import ./written_shots { grow_ball, write_ball, write_blast }

fn exists(path: Path) -> Bool { main_host().run_function(() => io.exists(path)) }

test "finals from an earlier version finish a shot, and make no new one" with scenarios {
  with_studio(() => {
    submit("ball", " abc", "--frames 1-3")
    submit("ball", " abc", "--changed none --fps 25")
    write_finals("out", " abc")
    expect import_finals("ball", "out", 1) == "ball v2: imported 3 pictures, skipped 0\n"
    expect played("ball", 25) == "ABC" and not exists("farm/.importing")
    expect status() == """
      SHOT     FRAMES  FINAL  ROUGH  WORK LEFT  DUE  STATE
      ball v2  ###       3/3      0         0s    -  finished

      """
    write_finals("out", " xyz")
    expect import_finals("ball", "out", 2) == "ball v2: imported 0 pictures, skipped 3\n"
    expect played("ball", 25) == "ABC"
  })
}

test "a picture is skipped if its frame has been edited since its version" with scenarios {
  with_studio(() => {
    submit("walk", "abc", "--frames 0-2")
    submit("walk", "xbc", "--changed 0")
    submit("walk", "xyc", "--changed 1")
    write_finals("first", "abc")
    write_finals("second", "xbc")
    expect import_finals("walk", "first", 1) == "walk v3: imported 1 picture, skipped 2\n"
    expect import_finals("walk", "second", 2) == "walk v3: imported 1 picture, skipped 2\n"
    expect played("walk") == "XXC" and read_file("farm/shots/walk/final/0001.png") is none
  })
}

test "the folder and the shot don't affect each other" with scenarios {
  with_studio(() => {
    submit("walk", "ab", "--frames 0-1")
    folder = each("out", "farm/shots/walk/out")
    write_finals(folder, "ab")
    path = Path.inside(".", folder) else panic("it's a plain path")
    before = main_host().run_function(() => io.list(path))
    _ = import_finals("walk", folder, 1)
    expect main_host().run_function(() => io.list(path)) == before
    main_host().run_function(() => io.open_to_write("{path}/take.0.png").write_at(0, "x"))
    remove_file("{folder}/take.1.png")
    expect played("walk") == "AB"
    submit("walk", "yz", "--changed all")
    expect read_file("{folder}/take.0.png") == "x final"
  })
}

test "a Mac's hidden files are neither imported nor counted" with scenarios {
  with_studio(() => {
    submit("ball", " ab", "--frames 1-2")
    write_file("usb/0001.png", "a final")
    for file in ["._0001.png", "._0002.png"] { write_file("usb/{file}", "junk") }
    expect import_finals("ball", "usb", 1) == "ball v1: imported 1 picture, skipped 0\n"
    expect played("ball") == "AA"
  })
}

table Mistake   | arguments: Str                                | exit_code: Int | message: Str {
  no_shot       | "farm wal out --version 1"                    | 2              | "named wal\n"
  no_name       | "farm ../walk out --version 1"                | 2              | "../walk"
  no_farm       | "barn walk out --version 1"                   | 2              | "named walk\n"
  no_version    | "farm walk out"                               | 2              | "--version"
  version_zero  | "farm walk out --version 0"                   | 2              | "--version"
  later_version | "farm walk out --version 2"                   | 2              | "--version"
  no_folder     | "farm walk lost --version 1"                  | 1              | "lost"
  not_a_folder  | "farm walk walk.scene --version 1"            | 1              | "walk.scene"
  denied_folder | "farm walk private --version 1"               | 1              | "private"
  denied_file   | "farm walk out --version 1"                   | 1              | "take.1.png"
  the_farm      | "farm walk farm --version 1"                  | 2              | "writes to"
  the_shot      | "farm walk farm/shots/walk --version 1"       | 2              | "writes to"
  its_finals    | "farm walk farm/shots/walk/final --version 1" | 2              | "writes to"
  its_roughs    | "farm walk farm/shots/walk/rough --version 1" | 2              | "writes to"
}

test "a mistaken import is explained, and imports nothing" (mistake: Mistake) with scenarios {
  with_studio(() => {
    submit("walk", "ab", "--frames 0-1")
    for folder in ["out", "private"] { write_finals(folder, "ab") }
    for folder in ["rough", "final"] { write_file("farm/shots/walk/{folder}/0001.png", "mine") }
    main_host().edit_disk(disk => disk.denied = ["private"])
    main_host().run_function(() => file_details.chmod("out/take.1.png", 0))
    before = read_file("farm/shots/walk/shot.json")
    refused = run_command("import {mistake.arguments}")
    expect refused.exit_code == mistake.exit_code and refused.stdout == ""
    expect refused.stderr.contains(mistake.message)
    expect read_file("farm/shots/walk/shot.json") == before and played("walk") == ""
    expect read_file("farm/shots/walk/final/0001.png") == "mine"
    expect not exists("farm/.importing") and not exists("barn")
  })
}

test "an import replaces a rough, but no final, and fills no frame that's been edited"
    with scenarios {
  with_studio(() => {
    write_ball()
    grow_ball()
    for frame in 1..=3 { write_file("cloud/{frame}.png", "bought\n") }
    expect import_finals("ball", "cloud", 1) == "ball v2: imported 1 picture, skipped 2\n"
    own = run_command("import farm ball farm/shots/ball/final --version 2")
    expect own.exit_code == 2 and own.stdout == "" and own.stderr.contains("writes")
  })
}

test "only pictures are counted, and estimates pass over those that were imported" with scenarios {
  with_studio(() => {
    write_blast()
    for file in ["0002.png", "0004.png", "take.4.png"] { write_file("twice/{file}", "one\n") }
    twice = run_command("import farm blast twice --version 1")
    expect twice.exit_code == 2 and twice.stdout == ""
    expect twice.stderr.contains("0004.png") and twice.stderr.contains("take.4.png")

    for file in ["0001.png", "blast_v1.3.png", "0009.png", "0004.exr", "poster.png"] {
      write_file("cloud/{file}", "bought {file}")
    }

    write_file("cloud/0002.png", "")
    write_file("cloud/old/0004.png", "other\n")
    early = run_command("import farm blast cloud --version 2")
    expect early.exit_code == 2 and early.stdout == "" and early.stderr.contains("--version")
    expect run_command("import farm blast cloud --version 1")
      == CommandResult { exit_code: 0, stdout: "blast v1: imported 1 picture, skipped 3\n" }
    expect status() == """
      SHOT      FRAMES  FINAL  ROUGH  WORK LEFT  DUE  STATE
      blast v1  #+#+      2/4      2      2h06m    -  unfinished

      """
    expect read_file("farm/shots/blast/final/0001.png") == "picture\n"
    expect read_file("farm/shots/blast/final/0003.png") == "bought blast_v1.3.png"
  })
}
