test "winding stops at either end of the tape" {
  var reels = Reels(100)
  reels.wind_to(130)
  expect (reels.supply, reels.take_up) == (0, 100)
  reels.wind_to(-5)
  expect (reels.supply, reels.take_up) == (100, 0)
}

test "a flip swaps the reels, and leaves the same tape at the head" {
  var reels = Reels(100)
  reels.wind_to(30)
  reels.flip()
  expect (reels.supply, reels.take_up, reels.place()) == (30, 70, 30)
  reels.wind_to(80)
  expect reels.place() == 20
}
