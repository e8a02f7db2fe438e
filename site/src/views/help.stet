import widgets/dialog
import widgets/shortcuts { KeyCaps }

pub view Help(on.close) {
  <dialog.Dialog class="help" aria-label="How to play" on.close={on.close()}>
    <h2 tabindex="-1" autofocus>"How to play"</h2>
    <ul>
      <li>
        <strong>"Aim. "</strong>
        "Click or drag on a wall, or start from a named shot. The back wall is on the small plan."
      </li>
      <li>
        <strong>"Keep it good. "</strong>
        "The ball has to reach the front wall, above the gray tin, before it touches the floor, and "
        "stay under the top red line on every wall. A serve goes straight to the front wall, above "
        "the middle line, and lands in the green quarter."
      </li>
      <li>
        <strong>"Make it die. "</strong>
        "She'll return any ball that she can reach before its second bounce. The path is purple "
        "wherever she can, so look for one that stays green."
      </li>
      <li>
        <strong>"Weigh the risk. "</strong>
        "The ball goes to one of the 20 dots in the yellow ring. The ring grows when the shot is "
        "long, hard or awkward."
      </li>
      <li>
        <strong>"Choose where to wait. "</strong>
        "Click or drag on the floor to mark a place, and you'll head for it after you hit. The blue "
        "ring is how far you'd get before she returned a true hit. Each turn begins with no mark, and "
        "without one you go back to the middle."
      </li>
      <li>
        <strong>"See what you leave open. "</strong>
        "Her best reply is whichever of her six named shots would be likeliest to win, from where "
        "you'd both be after a true hit. She may play another."
      </li>
      <li>
        <strong>"Don't make a habit. "</strong>
        "She notes where each good shot of yours would die, except a serve: straight in the half that "
        "you hit it from or across in the other, and long behind the line across the floor or short "
        "of it. When three of your last four in the game are alike, she expects another, and waits "
        "nearer to that corner. The forecast says so."
      </li>
      <li>
        <strong>"Mind the heat. "</strong>
        "Every shot warms the ball, and a hard one most. It partly cools between rallies. If it's too "
        "lively to kill, run her about: the bar under her name is her breath, and she slows as it goes."
      </li>
      <li>
        <strong>"Call for a new ball. "</strong>
        "Once in each game, between rallies, you may change the ball for a cold one."
      </li>
    </ul>
    <dl>
      <dt>
        for key in ["left", "right", "up", "down"] { <KeyCaps keys={key}/> }
      </dt>
      <dd>"Move the aim, and further with Shift"</dd>
      <dt><KeyCaps keys="w"/><KeyCaps keys="s"/></dt>
      <dd>"Harder or softer. The mouse wheel works too"</dd>
      <dt><KeyCaps keys="1"/>"to"<KeyCaps keys="6"/></dt>
      <dd>"The named shots"</dd>
      <dt>
        for key in ["i", "j", "k", "l"] { <KeyCaps keys={key}/> }
      </dt>
      <dd>"Place or move the mark, and further with Shift"</dd>
      <dt><KeyCaps keys="c"/></dt>
      <dd>"Clear the mark"</dd>
      <dt><KeyCaps keys="n"/></dt>
      <dd>"Call for a new ball, between rallies"</dd>
      <dt><KeyCaps keys="space"/></dt>
      <dd>"Hit, or start the next rally. If you've tabbed to a button, press that instead"</dd>
    </dl>
    <button class="primary" on.click={on.close()}>"Back to the court"</button>
  </dialog.Dialog>
}
