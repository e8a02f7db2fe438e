import ./mark { Mark }
import ./rivals { Rival }
import ./samples { first_serve }

fn weigh_replies(rival: Rival, serve: Kind, mark: Mark?) -> Replies {
  turn = first_serve(rival)
  hers = turn.play(repertoire.find(serve, turn), 0, mark).reply() else panic("she returns it")
  var replies = Replies(hers)
  for _ in 0..6 {
    expect replies.best_from(hers) is none
    replies.weigh_next()
  }

  replies
}

fn best(replies: Replies) -> Reply? { replies.best_from(replies.turn) }

const back_right = Mark { across: 5900, depth: 9250 }

test "waiting in the back corner turns Noor's slim chance with a kill into a sure drop" {
  expect best(weigh_replies(:noor, :hard_serve, none)) == Reply { kind: :kill, chance: 5 }
  expect best(weigh_replies(:noor, :hard_serve, back_right)) == Reply { kind: :drop, chance: 100 }
}

test "of two sure winners, the one with the earlier button is named" {
  replies = weigh_replies(:ines, :hard_serve, back_right)
  expect (replies.chances[3], replies.chances[5]) == (100, 100)
  expect best(replies) == Reply { kind: :drop, chance: 100 }
}

test "Mabel has no winner off a lob serve, even if you head for the front corner" {
  expect best(weigh_replies(:mabel, :lob_serve, Mark.near(0, 0)))?.chance == 0
}

test "replies that were weighed for one mark say nothing about another" {
  (usual, marked) =
    (weigh_replies(:noor, :hard_serve, none), weigh_replies(:noor, :hard_serve, back_right))
  expect usual.best_from(marked.turn) is none
}
