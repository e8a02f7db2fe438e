// Squash, one frozen moment at a time. The rules are in rules/, the drawing is in picture/, and
// session.stet has the game that's being played.
import ./session
import ./views/controls { Controls, Plan, PointList, Thermometer }
import ./views/stage { Stage }

task begin { session.start(:mabel, :short) }

view Page() {
  <main class="game dark">
    <Stage/>
    <aside class="panel">
      <header><h1>"Die in the Corner"</h1></header>
      <Thermometer/>
      if session.last_point is none {
        <Plan/>
        <Controls/>
      } else {
        <PointList/>
      }
    </aside>
  </main>
}
