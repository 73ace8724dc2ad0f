// Farms from before a record kept the rough times of its final pictures.
import server/scenarios { CommandResult, read_file, run_command, write_file }
import ./studio { set_computer, status, with_studio }
import ./written_shots { write_blast, write_shot }

test "a cheap final doesn't hide heavy frames from status, and every picture is kept"
    with scenarios {
  with_studio(() => {
    write_blast()
    expect status() == """
      SHOT      FRAMES  FINAL  ROUGH  WORK LEFT  DUE  STATE
      blast v1  #+++      1/4      3      4h06m    -  unfinished

      """
    expect run_command("submit farm blast s.txt --changed none --due 16245s").stdout
      == "blast v2: kept 4 pictures, discarded 0\n"
    expect status() == """
      SHOT      FRAMES  FINAL  ROUGH  WORK LEFT       DUE  STATE
      blast v2  #+++      1/4      3      4h06m  in 4h30m  at risk

      """
    expect read_file("farm/shots/blast/final/0001.png") == "picture\n"
  })
}

test "an older farm imports finals, and estimates pass over them" with scenarios {
  with_studio(() => {
    write_blast()
    for file in ["0002.png", "0004.png", "take.4.png"] { write_file("twice/{file}", "one\n") }
    twice = run_command("import farm blast twice --version 1")
    expect twice.exit_code == 2 and twice.stdout == ""
    expect twice.stderr.contains("0004.png") and twice.stderr.contains("take.4.png")

    for file in ["0001.png", "blast_v1.3.png", "0009.png", "0004.exr", "poster.png"] {
      write_file("cloud/{file}", "bought {file}")
    }

    write_file("cloud/0002.png", "")
    write_file("cloud/old/0004.png", "other\n")
    early = run_command("import farm blast cloud --version 2")
    expect early.exit_code == 2 and early.stdout == "" and early.stderr.contains("--version")
    expect run_command("import farm blast cloud --version 1")
      == CommandResult { exit_code: 0, stdout: "blast v1: imported 1 picture, skipped 3\n" }
    expect status() == """
      SHOT      FRAMES  FINAL  ROUGH  WORK LEFT  DUE  STATE
      blast v1  #+#+      2/4      2      2h06m    -  unfinished

      """
    expect read_file("farm/shots/blast/final/0001.png") == "picture\n"
    expect read_file("farm/shots/blast/final/0003.png") == "bought blast_v1.3.png"
  })
}

test "a gap and an older final take their rough times from their neighbors" with scenarios {
  with_studio(() => {
    write_file("farm/capacity", "1\n")
    write_shot(
      "walk",
      "1-6",
      [
        (1, :final, 8000),
        (2, :rough, 2000),
        (4, :rough, 10_000),
        (5, :rough, 5000),
        (6, :final, 40_000),
      ],
      (5000, 40_000),
    )

    expect status() == """
      SHOT     FRAMES  FINAL  ROUGH  WORK LEFT  DUE  STATE
      walk v1  #+.++#    2/6      3      2m24s    -  unfinished

      """
  })
}

test "with only older finals, a frame costs what its neighbors did" with scenarios {
  with_studio(() => {
    write_file("farm/capacity", "1\n")
    write_shot("fix", "1-4", [(1, :final, 10_000), (4, :final, 30_000)], (2000, 30_000))
    expect status() == """
      SHOT    FRAMES  FINAL  ROUGH  WORK LEFT  DUE  STATE
      fix v1  #..#      2/4      0        44s    -  unfinished

      """
  })
}

test "with no final left in an older farm, one costs ten rough ones" with scenarios {
  with_studio(() => {
    write_file("farm/capacity", "1\n")
    write_shot("redo", "1-3", [(1, :rough, 1000), (3, :rough, 3000)], (3000, 4000))
    expect status() == """
      SHOT     FRAMES  FINAL  ROUGH  WORK LEFT  DUE  STATE
      redo v1  +.+       0/3      2      1m02s    -  unfinished

      """
  })
}

test "an older worker's count of computers serves until one is set" with scenarios {
  with_studio(() => {
    write_blast()
    expect run_command("submit farm blast s.txt --changed none --due 16245s").exit_code == 0
    write_file("farm/capacity", "3\n")
    expect status() == """
      SHOT      FRAMES  FINAL  ROUGH  WORK LEFT       DUE  STATE
      blast v2  #+++      1/4      3      4h06m  in 4h30m  unfinished

      """
    _ = set_computer("tower")
    expect status().contains("at risk")
  })
}

test "until a worker has run, status goes by the computers that have been set" with scenarios {
  with_studio(() => {
    write_blast()
    expect set_computer("tower --speed 200") == "tower: speed 200, on\n"
    expect set_computer("laptop --speed 40 --off") == "laptop: speed 40, off\n"
    expect run_command("computer farm laptop --speed 1001 --on").exit_code == 2
    expect run_command("computer farm tower --speed 50 --on --off").exit_code == 2
    expect run_command("submit farm blast s.txt --changed none --due 12645s").stdout
      == "blast v2: kept 4 pictures, discarded 0\n"
    expect status() == """
      SHOT      FRAMES  FINAL  ROUGH  WORK LEFT       DUE  STATE
      blast v2  #+++      1/4      3      4h06m  in 3h30m  at risk

      laptop: speed 40, off
      tower: speed 200, on
      all done in 2h03m

      """
    expect set_computer("laptop --on") == "laptop: speed 40, on\n"
    expect status() == """
      SHOT      FRAMES  FINAL  ROUGH  WORK LEFT       DUE  STATE
      blast v2  #+++      1/4      3      4h06m  in 3h30m  unfinished

      laptop: speed 40, on
      tower: speed 200, on
      all done in 1h42m

      """
  })
}
