import browser
import ./picture/arena
import ./picture/brush { Brush }
import ./picture/camera

fn paint(canvas: HTMLCanvasElement) {
  brush = Brush.on(canvas, camera.width, camera.height) else return
  arena.draw(brush)
  arena.draw_glass(brush)
}

view Page() {
  <main>
    <canvas id="court" role="img" aria-label="The court" on.mount={paint(element)}></canvas>
  </main>
}
