// The copies of old versions' scenes, which the worker removes.
import file_details
import io
import server/scenarios { main_host, read_file, wait, write_file }
import ./studio { logged, played, start_worker, submit, with_studio }

fn has_scene(version: Int) -> Bool {
  read_file("farm/shots/walk/scenes/v{version}-walk.scene") is not none
}

test "an old version's scene is removed, but not while it's being rendered" with scenarios {
  with_studio(() => {
    submit("walk", "ab", "--frames 0-1")
    _ = start_worker("")
    wait(30s)
    for drawings in ["ac", "ad"] { submit("walk", drawings, "--changed 1") }
    wait(2s)
    expect has_scene(1) and not has_scene(2) and has_scene(3)
    wait(4m)
    expect not has_scene(1) and has_scene(3)
  })
}

test "a scene that's unpacked beside its copy doesn't stop the next version" with scenarios {
  with_studio(() => {
    submit("walk", "ab", "--frames 0-1")
    worker = start_worker("--on a --on b")
    write_file("farm/shots/walk/scenes/v1-walk/walk.txt", "unpacked")
    wait(2m)
    submit("walk", "ax", "--changed 1")
    wait(2m)
    expect played("walk") == "AX" and logged(worker, "paused") == 0 and not has_scene(1)
  })
}

type OfVersion = Int where 0 <= it <= 3
type Unpacked = empty | filled | sealed | linked

test "whatever folders are beside the scenes, they stay, and only the old copies go" (
  folders: Map<OfVersion, Unpacked>,
) with scenarios {
  with_studio(() => {
    submit("walk", "a", "--frames 0")
    scenes: Path = "farm/shots/walk/scenes"
    before = main_host().run_function(() => {
      for version, kind in folders { unpack(kind, "{scenes}/v{version}-walk") }
      io.list(scenes).filter(entry => entry.stat.kind is not :file)
    })

    for drawings in ["b", "c"] { submit("walk", drawings, "--changed 0") }
    worker = start_worker("")
    wait(11s)
    expect played("walk") == "c" and logged(worker, "paused") == 0
    expect not has_scene(1) and not has_scene(2) and has_scene(3)
    expect main_host()
        .run_function(() => io.list(scenes))
        .filter(entry => { entry.name != "v3-walk.scene" })
      == before
  })
}

fn unpack(kind: Unpacked, folder: Path) {
  if kind is :linked { return file_details.make_symlink("/tmp", folder) }
  io.make_folders(folder)
  if kind is not :empty { io.save("{folder}/v1-asset", "unpacked") }
  if kind is :sealed { file_details.chmod(folder, 0) }
}
