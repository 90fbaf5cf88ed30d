// The canvas that shows the lake, and takes the drags.
import browser
import vectors { vec2 }
import ./crust { Crust }
import ./game
import ./geometry { Point }
import ./in_play
import ./navigation
import ./paint/shapes { extent, resize }
import ./paint/flare
import ./paint/scene { Painter, Scene }
import ./workshop

// A larger canvas would look no sharper, and would slow the frames.
const most_pixels = 1600

var was_restored = false

live scene = if navigation.is_in_workshop { draft_scene() } else { game_scene() }
live shows_win = game.has_won() and not navigation.is_in_workshop

fn game_scene() -> Scene {
  Scene {
    upwellings: game.upwellings,
    crust: game.crust,
    sketch: in_play.lake.sketch,
    chosen: if game.has_won() { none } else { game.chosen },
    guides: game.guide_lines,
  }
}

fn draft_scene() -> Scene {
  Scene {
    upwellings: workshop.pattern.upwellings,
    crust: Crust.over(workshop.pattern.upwellings),
    sketch: workshop.pattern.sketch(),
    chosen: if workshop.chosen is some(:upwelling(index)) { index } else { none },
    chosen_cloud: if workshop.chosen is some(:cloud(index)) { index } else { none },
    reasons: workshop.reasons,
  }
}

pub view LakeView() {
  <canvas
    role="img"
    aria-label="The lava lake"
    class.dragging={game.is_dragging or workshop.is_dragging}
    class.won={@shows_win}
    on.pointerdown={if event.button == 0 { grab(event.id, point_under(event)) }}
    on.pointermove={pull(event.id, point_under(event))}
    on.pointerup={let_go(event.id)}
    on.pointercancel={lose_pointer(event.id)}
    on.mount={await animate(element)}
  ></canvas>
}

// The pointer belongs to whichever is showing, since leaving the other has ended its drag.
fn grab(pointer: Int, point: Point) {
  if navigation.is_in_workshop { workshop.grab(pointer, point) } else { game.grab(pointer, point) }
}

fn pull(pointer: Int, point: Point) {
  if navigation.is_in_workshop { workshop.pull(pointer, point) } else { game.pull(pointer, point) }
}

fn let_go(pointer: Int) {
  if navigation.is_in_workshop { workshop.let_go(pointer) } else { game.let_go(pointer) }
}

fn lose_pointer(pointer: Int) {
  if navigation.is_in_workshop {
    workshop.lose_pointer(pointer)
  } else {
    game.lose_pointer(pointer)
  }
}

fn point_under(event: PointerEvent) -> Point {
  vec2(event.x, event.y) * (2.0 * extent / event.width) - extent
}

fn animate(canvas: HTMLCanvasElement) {
  var painter = Painter.on(canvas) else return
  var won_at: F64? = none, still: Scene? = none
  painter.on_restored(() => @was_restored = true)
  loop {
    seconds = (await Window.next_frame()) / 1000.0
    won_at = if @shows_win { won_at else seconds } else { none }
    was_wiped = resize(canvas, pixels_across(canvas)) or @was_restored
    if @was_restored { painter.recover() }
    @was_restored = false
    if not Window.matches_media("(prefers-reduced-motion: reduce)") {
      painter.paint(@scene, seconds, won_at.map(start => seconds - start))
      still = none
    } else if was_wiped or still != @scene {
      // The lava holds still, and a win skips to the end of its flare.
      painter.paint(@scene, 0.0, won_at.map(_ => flare.duration))
      still = @scene
    }
  }
}

// How many of the screen's own pixels there are across the canvas.
fn pixels_across(canvas: HTMLCanvasElement) -> Int {
  (F64(canvas.client_width) * window.device_pixel_ratio).to_int_clamped(1, most_pixels)
}
