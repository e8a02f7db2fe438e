import ./scene { Scene }
import ../rules/court { Sample }
import ../rules/forecast { Forecast }
import ../rules/rivals { Rival }
import ../rules/stroke { Stroke }

// Everything that a picture shows.
pub data Frame {
  scene: Scene,
  rival: Rival,
  smudges: List<Sample>,

  // The shot that you're lining up, while time is frozen.
  forecast: Forecast?,

  // The stroke that ended the rally, once the point has been called.
  ending: Stroke?,
}
