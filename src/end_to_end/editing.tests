// Edits of a shot that the worker is rendering.
import server/scenarios { becomes_true, read_file, run_command, start_command, wait, write_file }
import ./pausing { pause_command_at_each, pause_worker_at_each }
import ./studio {
  Pause, is_finished, kill_worker, logged, played, start_worker, submit, with_studio,
}

test "an edit that meets its frame's picture is never lost" with scenarios {
  set_time_limit(120s)
  with_studio(() => {
    submit("walk", "a", "--frames 0")
    worker = start_worker("--on a --on b")
    wait(99s)
    write_file("walk.scene", "x")

    // The submission stops at each of its steps in turn, for long enough that the render ends.
    (submitted, _) = pause_command_at_each(
      () => run_command("submit farm walk walk.scene --changed 0"),
      _ => wait(2s),
    )

    expect submitted.exit_code == 0 and played("walk") == "" and not is_finished()
    wait(2m)
    expect played("walk") == "X" and logged(worker, "walk v2: finished") == 1
  })
}

test "an edit isn't lost if it comes while the worker is reading or saving the shot"
    with scenarios {
  set_time_limit(120s)
  with_studio(() => {
    submit("walk", "a", "--frames 0")
    write_file("walk.scene", "x")

    (worker, submitter) = pause_worker_at_each(_ => {
      started = start_command("submit farm walk walk.scene --changed 0")
      wait(2s)
      started
    })

    edited = submitter else start_command("submit farm walk walk.scene --changed 0")
    expect edited.wait_for_exit(5s) == 0
    wait(2m)
    expect played("walk") == "X" and logged(worker, "walk v2: finished") == 1
  })
}

type FewFrames = Int where 0 <= it <= 3
type Step = change(FewFrames, FewFrames) | pass(seconds: Pause) | restart
type Steps = List<Step> where it.size <= 12

test "however the artist edits, what's played is current, and no final is lost" (steps: Steps)
    with scenarios {
  set_time_limit(120s)
  with_studio(() => {
    var drawings = copy "aaaa".bytes, finals = Set<Int>()
    submit("walk", "aaaa", "--frames 0-3")
    var worker = start_worker("--on a --on b --on c")
    for number, step in steps {
      match step {
        :change(a, b) => {
          for frame in min(a, b)..=max(a, b) {
            drawings[frame] = 'b' + u8(number)
            finals.swap_remove(frame)
          }

          submit("walk", drawings.utf8_lossy(), "--changed {min(a, b)}-{max(a, b)}")
        }
        :pass(seconds) => wait(1s * seconds)
        :restart => {
          kill_worker(worker)
          worker = start_worker("--on a --on b --on c")
        }
      }

      for frame in 0..=3 {
        for quality in ["rough", "final"] {
          picture = read_file("farm/shots/walk/{quality}/000{frame}.png")
          expect picture is none or picture == "{Char(drawings[frame])} {quality}"
          if quality == "final" and picture is not none { finals.add(frame) }
          if quality == "final" and finals.has(frame) { expect picture is not none }
        }
      }
    }

    wait(4m)
    expect played("walk") == drawings.utf8_lossy().upper_ascii() and is_finished()
  })
}

test "an edit cancels the render of a changed frame, and lets the other finish" with scenarios {
  with_studio(() => {
    submit("walk", "ab", "--frames 0-1")
    worker = start_worker("--on a --on b")
    wait(50s)
    submit("walk", "ax", "--changed 1")
    expect played("walk") == "aa"
    wait(2s)
    expect logged(worker, "canceled") == 1 and logged(worker, "v1: final 1 on b canceled") == 1
    wait(65s)
    expect played("walk") == "Ax"
    wait(50s)
    expect played("walk") == "AX" and logged(worker, "walk v2: finished") == 1
  })
}

test "every --changed counts, if there are several" with scenarios {
  with_studio(() => {
    submit("walk", "abcd", "--frames 0-3")
    _ = start_worker("--on a --on b")
    wait(4m)
    submit("walk", "xbyz", "--changed 0 --changed 2-3")
    wait(4m)
    expect played("walk") == "XBYZ"
  })
}

test "a submission is noticed within a second, whenever it comes" with scenarios {
  with_studio(() => {
    submit("walk", "a", "--frames 0")
    worker = start_worker("")
    wait(20s + 250ms * each(0..8))
    submit("walk", "x", "--changed 0")
    expect becomes_true(1.1s, () => logged(worker, "canceled") == 1)
  })
}
