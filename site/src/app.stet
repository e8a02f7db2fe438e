import browser
import ./picture/gallery
import ./picture/scene { Scene }
import ./rules/game { Game }
import ./rules/rivals

var game = Game(:short, rivals.you, rivals.athlete(:mabel))

fn paint(canvas: HTMLCanvasElement) {
  if @game.phase is :choosing(turn) { gallery.draw(canvas, Scene.before(turn)) }
}

view Page() {
  <main>
    <canvas id="court" role="img" aria-label="The court" on.mount={paint(element)}></canvas>
  </main>
}
