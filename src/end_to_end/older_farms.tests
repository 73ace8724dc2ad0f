// Farms from before a record kept the rough times of its finals, or a worker listed its computers.
import server/scenarios { read_file, run_command, write_file }
import ./studio { set_computer, status, with_studio }
import ./written_shots { write_blast, write_shot }

test "a cheap final doesn't hide heavy frames from status, and every picture is kept"
    with scenarios {
  with_studio(() => {
    write_blast()
    expect status() == """
      SHOT      FRAMES  FINAL  ROUGH  WORK LEFT  DUE  STATE
      blast v1  #+++      1/4      3      4h06m    -  unfinished

      """
    expect run_command("submit farm blast s.txt --changed none --due 16245s").stdout
      == "blast v2: kept 4 pictures, discarded 0\n"
    expect status() == """
      SHOT      FRAMES  FINAL  ROUGH  WORK LEFT       DUE  STATE
      blast v2  #+++      1/4      3      4h06m  in 4h30m  at risk

      """
    expect read_file("farm/shots/blast/final/0001.png") == "picture\n"
  })
}

test "a gap and an older final take their rough times from their neighbors" with scenarios {
  with_studio(() => {
    write_file("farm/capacity", "1\n")
    write_shot(
      "walk",
      "1-6",
      [
        (1, :final, 8000),
        (2, :rough, 2000),
        (4, :rough, 10_000),
        (5, :rough, 5000),
        (6, :final, 40_000),
      ],
      (5000, 40_000),
    )

    expect status() == """
      SHOT     FRAMES  FINAL  ROUGH  WORK LEFT  DUE  STATE
      walk v1  #+.++#    2/6      3      2m24s    -  unfinished

      """
  })
}

test "with only older finals, a frame costs what its neighbors did" with scenarios {
  with_studio(() => {
    write_file("farm/capacity", "1\n")
    write_shot("fix", "1-4", [(1, :final, 10_000), (4, :final, 30_000)], (2000, 30_000))
    expect status() == """
      SHOT    FRAMES  FINAL  ROUGH  WORK LEFT  DUE  STATE
      fix v1  #..#      2/4      0        44s    -  unfinished

      """
  })
}

test "with no final left in an older farm, one costs ten rough ones" with scenarios {
  with_studio(() => {
    write_file("farm/capacity", "1\n")
    write_shot("redo", "1-3", [(1, :rough, 1000), (3, :rough, 3000)], (3000, 4000))
    expect status() == """
      SHOT     FRAMES  FINAL  ROUGH  WORK LEFT  DUE  STATE
      redo v1  +.+       0/3      2      1m02s    -  unfinished

      """
  })
}

test "an older worker's count of computers serves until one is set" with scenarios {
  with_studio(() => {
    write_blast()
    expect run_command("submit farm blast s.txt --changed none --due 16245s").exit_code == 0
    write_file("farm/capacity", "3\n")
    expect status() == """
      SHOT      FRAMES  FINAL  ROUGH  WORK LEFT       DUE  STATE
      blast v2  #+++      1/4      3      4h06m  in 4h30m  unfinished

      """
    _ = set_computer("tower")
    expect status().contains("at risk")
  })
}
