// The main picture, put together from back to front.
import browser
import ./arena
import ./ball
import ./brush { Brush }
import ./camera { project }
import ./figure
import ./frame { Frame }
import ./preview

const path_weight = 3.4

pub fn draw(canvas: HTMLCanvasElement, frame: Frame) {
  Frame { scene, forecast, .. } = frame
  brush = Brush.on(canvas, camera.width, camera.height) else return
  arena.draw(brush, forecast is not none)
  arena.draw_smudges(brush, frame.smudges)
  if forecast is some(frozen) {
    preview.draw_service_target(brush, frozen.true_hit().turn, project)
    preview.draw_chase(brush, frozen, path_weight, project)
  }

  for pose in scene.poses { figure.draw_shadow(brush, pose) }
  ball.draw_traces(brush, scene)
  for pose in scene.poses.sorted_by(pose => pose.place.y) { figure.draw(brush, pose, frame.rival) }

  // The preview goes over the players, who would otherwise hide the spot that's aimed at.
  if forecast is some(frozen) {
    preview.draw_wait(brush, frozen, path_weight, project)
    preview.draw_spread(brush, frozen, path_weight, project)
    preview.draw_path(brush, frozen.true_hit(), path_weight, project)
  }

  if frame.ending is some(stroke) { preview.draw_path(brush, stroke, path_weight, project) }
  ball.draw(brush, scene)
  arena.draw_glass(brush)
}
