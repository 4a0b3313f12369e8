// A canvas that's drawn when it appears, and again after a reset of the browser's graphics.
import browser
import ./paint/pen { Pen }

pub view Picture(width: Int, height: Int, on.draw: Pen) {
  fn keep_drawn(canvas: HTMLCanvasElement) {
    pen = canvas.get_context("2d") else return
    canvas.on_contextrestored(_ => on.draw(pen))
    on.draw(pen)
  }

  <canvas width={width} height={height} aria-hidden="true" on.mount={keep_drawn(element)}></canvas>
}
