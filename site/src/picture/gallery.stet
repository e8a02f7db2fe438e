// The main picture, put together from back to front.
import browser
import ./arena
import ./ball
import ./brush { Brush }
import ./camera
import ./figure
import ./scene { Scene }

pub fn draw(canvas: HTMLCanvasElement, scene: Scene) {
  brush = Brush.on(canvas, camera.width, camera.height) else return
  arena.draw(brush)
  for pose in scene.poses { figure.draw_shadow(brush, pose) }
  ball.draw_traces(brush, scene)
  for pose in scene.poses.sorted_by(pose => pose.place.y) { figure.draw(brush, pose) }
  ball.draw(brush, scene)
  arena.draw_glass(brush)
}
