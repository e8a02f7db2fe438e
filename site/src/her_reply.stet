// Her best reply to the shot that you're lining up. It's slow to find, so it comes a moment after
// the forecast.
import ./rules/replies { Replies, Reply }
import ./rules/stroke { Turn }
import ./session

// The turn that a true hit would give her, if she'd return it.
live her_turn: Turn? = session.forecast?.true_hit().reply()

// These may be left from an earlier choice.
var weighed: Replies? = none

pub live best: Reply? = if @weighed is some(replies) and @her_turn is some(turn) {
  replies.best_from(turn)
} else {
  none
}

// This waits for a drag to rest, and then lets the page have its turn after each reply.
task weigh_replies {
  restart on @her_turn

  var replies = Replies(@her_turn else return)
  await sleep(80ms)
  while not replies.is_weighed() {
    replies.weigh_next()
    await sleep(1ms)
  }

  @weighed = replies
}
