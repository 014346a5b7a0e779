// Carries a tile under the pointer, from the rack or from a bar.
import browser
import page
import ./hand
import ./rules/layout { Point }
import ./rules/words { Letter }
import ./scene

// A press that strays by fewer pixels than this is still a tap.
const slack = 8.0

data Press { pointer: Int, tile: Letter, start: Point }
pub data Carried { tile: Letter, at: Point, over: Int? }

var press: Press? = none
pub var carried: Carried? = none

// The browser ends a drag with a click on the place where it began, which mustn't count as a tap.
var has_dragged = false

pub live carried_tile = @carried?.tile
pub live target = @carried?.over

// A key may change the board, or open another puzzle, while a tile is in the air.
task drop_on_change {
  restart on scene.arrangement

  cancel()
}

pub fn cancel() {
  @press = none
  @carried = none
}

// `tile` is none for a press on a bare bar or an empty slot. What's pressed also needs an empty
// on.pointermove, so that it keeps the pointer even outside the window.
pub fn begin(event: PointerEvent, tile: Letter?) {
  if @carried is not none { return }
  @has_dragged = false
  @press = none
  if event.button == 0 and tile is some(pressed) {
    @press = Press { pointer: event.id, tile: pressed, start: point_of(event) }
  }
}

pub fn follow(event: PointerEvent) {
  Press { pointer, tile, start } = @press else return
  if event.id != pointer { return }
  if was_let_go(event) {
    cancel()
    return
  }

  at = point_of(event)
  if @carried is none {
    if (at.x - start.x).hypot(at.y - start.y) < slack { return }
    @has_dragged = true
    hand.let_go()
    scene.chime(tile)
  }

  @carried = Carried { tile, at, over: bar_under(at) }
}

// A tile that's dropped anywhere but on a bar goes back to the rack.
pub fn finish(event: PointerEvent) {
  if @press?.pointer != event.id { return }
  dropped = @carried_tile
  cancel()
  tile = dropped else return
  if bar_under(point_of(event)) is some(bar) {
    scene.place(tile, bar)
  } else if scene.bar_of(tile) is some(bar) {
    scene.take_off(bar)
  }
}

// A click that the keyboard makes has no count, and never follows a drag.
pub fn is_tap(event: PointerEvent) -> Bool { not @has_dragged or event.click_count == 0 }

// The page doesn't hear a button go up under a menu, such as a Mac's for Ctrl and a click.
fn was_let_go(event: PointerEvent) -> Bool {
  not event.touch and browser.event_of(event.handle)?.as<browser.MouseEvent>()?.buttons == 0
}

fn point_of(event: PointerEvent) -> Point { Point { x: event.client_x, y: event.client_y } }

fn bar_under(at: Point) -> Int? {
  for bar in 0..scene.letters.size {
    box = page.rect("#{hand.bar_id(bar)}") else continue
    if 0.0 <= at.x - box.x <= box.width and 0.0 <= at.y - box.y <= box.height { return bar }
  }

  none
}
