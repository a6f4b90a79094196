fn against_twenty(tries: Int, steps: Int) -> Score {
  Score { player: Effort { tries, steps }, search: Effort { tries: 20, steps: 3 } }
}

test "a tie in steps earns a tassel, and a tie in tries doesn't" {
  expect against_twenty(19, 3).tassels() == 3
  expect not against_twenty(20, 3).has(:quick) and against_twenty(20, 3).has(:short)
  expect against_twenty(19, 4).has(:quick) and not against_twenty(19, 4).has(:short)
  expect against_twenty(21, 4).tassels() == 1
}

expect against_twenty(19, 3).headline() == "You beat the search by 1 try."
expect against_twenty(20, 3).headline() == "You tied with the search."
expect against_twenty(25, 3).headline() == "The search beat you by 5 tries."

expect against_twenty(19, 4).rosette() == :gold and against_twenty(20, 2).rosette() == :plain
