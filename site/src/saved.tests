import test_tabs
import ./playing { new_game, shown_record, throw_rallies }

test "a game ends as usual when the record has no room for another loss" with test_tabs {
  set_time_limit(2m)
  tab = new_game()
  tab.store(:local, "record", `{"results":{"mabel":{"won":2,"lost":72057594037927936}}}`)
  throw_rallies(tab, 5)
  expect tab.is_visible("Mabel wins the game, 5–0")
  for _ in 0..2 { tab.reload() }
  expect shown_record(tab) == ["You've won 2 and lost 72057594037927936."]
}
