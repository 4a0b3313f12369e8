// The canvas, which is painted again whenever something that it shows has changed.
import browser
import ./desk
import ./game
import ./paint/pen { paper }
import ./paint/pencil
import ./paint/tiles { Tiles }
import ./rules/land { cell_in }
import ./rules/outlook { Frame, Outlook }
import ./rules/sheet { Spot, spot_of }
import ./survey

var frame = Frame { width: 0.0, height: 0.0 }
var tiles = Tiles()

fn measure(canvas: HTMLCanvasElement) {
  ResizeObserver(_ => @frame = Frame {
    width: F64(canvas.client_width),
    height: F64(canvas.client_height),
  }).observe(canvas)
}

task repaint {
  restart on @frame, desk.marks, survey.districts.size

  await next_draw()
  canvas = document.element("canvas#board")
  ratio = window.device_pixel_ratio
  canvas.width = (@frame.width * ratio).round()
  canvas.height = (@frame.height * ratio).round()
  pen = canvas.get_context("2d") else return
  pen.fill_style = paper
  pen.fill_rect(0, 0, canvas.width, canvas.height)
  district = survey.districts.get(game.focus) else return
  outlook = Outlook.on(game.focus)
  (x, y) = outlook.corner_of(@frame, cell_in(game.focus, 0, 0))
  scale = outlook.scale(@frame) * ratio
  pen.set_transform(scale, 0, 0, scale, x * ratio, y * ratio)
  if game.journey.finished.has(game.focus) {
    _ = @tiles.prepare(game.journey, [game.focus], scale)
    if @tiles.picture_of(game.land, game.focus) is some(picture) { pen.draw_image(picture, 0, 0, 8, 8) }
    return
  }

  marks = desk.marks
  pencil.draw_marks(pen, district.clues, marks)
  pencil.draw_clues(pen, district.clues, marks)
}

fn spot_under(event: PointerEvent) -> Spot? {
  spot_of(game.focus, Outlook.on(game.focus).cell_under(@frame, event.x, event.y))
}

fn press(event: PointerEvent) {
  spot = spot_under(event) else return
  desk.press(spot, if event.button == 2 or event.shift { desk.tool.other() } else { desk.tool })
}

pub view Board() {
  <div class="board">
    <canvas
      id="board"
      role="img"
      aria-label="The puzzle"
      on.mount={measure(element)}
      on.pointerdown={press(event)}
      on.pointermove={if spot_under(event) is some(spot) { desk.drag_to(spot) }}
      on.pointerup={desk.lift()}
      on.pointercancel={desk.drop_stroke()}
      on.contextmenu={event.prevent_default()}
    ></canvas>
  </div>
}
