// A studio in which the scene says how long each render takes.
import sim
import tasks
import ./studio { Order, with_renderer }

// A scene has a word for each frame, from frame 1, which is how many milliseconds its final render
// takes. A rough one takes a tenth of that. With a ! before it, the final one then crashes. The
// computer "laptop" takes six times as long.
fn timed_renderer(order: Order) -> u8 {
  word = order.scene.words().get(order.frame - 1) else panic("the scene has the frame")
  slowness = if order.computer == "laptop" { 6 } else { 1 }
  cost = 1ms * slowness * (word.trim_prefix("!").to_int() else panic("it's a time"))
  if tasks.sleep(if order.quality is :rough { cost / 10 } else { cost }) is not :woke { return 4 }
  if order.quality is :final and word.starts_with("!") { return 3 }
  order.write("a picture")
  0
}

pub fn with_timed_studio(scene: fn()) {
  // The simulation would add 8 ms to each render, and a short rough would no longer be a tenth.
  sim.set_max_delay(0ms)
  with_renderer(timed_renderer, scene)
}
