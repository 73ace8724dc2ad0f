// A studio with three computers of different speeds, each of which signs its pictures.
import tasks
import server/scenarios { read_file, wait }
import ../computers { Speed }
import ./studio { Order, set_computer, with_renderer }

pub table Machine | speed: Speed | final_time: Duration {
  slow            | 10           | 160s
  middle          | 40           | 40s
  fast            | 160          | 10s
}

// A scene has a letter for each frame, from frame 0. A picture is that letter and the computer's
// name, and a rough one takes a second. A frame drawn as S, M or F crashes 5 s into its final on
// the computer with that initial.
fn signing_renderer(order: Order) -> u8 {
  machine = Machine.from_name(order.computer) else panic("it's one of the three")
  crashes = order.quality is :final and order.drawing() == machine.name[..1].upper_ascii()
  cost = if order.quality is :rough { 1s } else if crashes { 5s } else { machine.final_time }
  if tasks.sleep(cost) is not :woke or crashes { return 3 }
  order.write("{order.drawing()} by {order.computer}")
  0
}

// At first only the slowest is on.
pub fn with_signing_studio(scene: fn()) {
  with_renderer(signing_renderer, () => {
    for machine in Machine.all {
      _ = set_computer("{machine.name} --speed {machine.speed} --off")
    }

    _ = set_computer("slow --on")
    scene()
  })
}

pub const all_three = "--on slow --on middle --on fast"

// Puts all three on the final of frame 0, two seconds apart.
pub fn gather() {
  for name in ["middle", "fast"] {
    wait(2s)
    _ = set_computer("{name} --on")
  }

  wait(2s)
}

pub fn final(frame: Int) -> Text? { read_file("farm/shots/walk/final/000{frame}.png") }
