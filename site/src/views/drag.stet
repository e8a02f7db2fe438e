// A drag that moves one part of the shot that you're lining up, on a picture or on the slider.
import ../lineup { Lineup, Part }
import ../session

pub data Drag { pointer: Int, part: Part, before: Lineup }

pub helper undoable_drag() {
  pub var held: Drag? = none

  task end_with_turn {
    restart on session.your_turn

    end()
  }

  pub fn begin(pointer: Int, part: Part) {
    @held = Drag { pointer, part, before: session.lined_up }
  }

  pub fn end() { @held = none }

  // The browser cancels a touch when it turns out to be a scroll, which was never meant as a drag.
  pub fn undo() {
    if @held.take() is some(canceled) {
      session.line_up(:take_back(canceled.part, canceled.before))
    }
  }
}
