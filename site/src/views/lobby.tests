import test_tabs
import ../playing { leave_game, lit, new_tab, tallies }

with test_tabs

test "the rival and the length that were chosen outlast a game, but not a reload" {
  tab = new_tab()
  for button in ["Ines", "First to 11", "Play Ines", "Hit"] { tab.click(button) }
  leave_game(tab)
  expect lit(tab) == ["First to 11"] and tab.is_visible("Play Ines")
  tab.reload()
  expect lit(tab) == ["First to 5"] and tab.is_visible("Play Mabel")
  expect tallies(tab) == ["Ines 0–1"]
}
