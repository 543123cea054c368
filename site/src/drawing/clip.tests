import ../rules/notation

// The clip of "8 10 8", in a possession that has a pass before it and one after.
fn return_pass(ending: Str) -> (Clip, Formation) {
  whole = notation.parse("4 8 10 8 9 {ending}")
  found = combination.find_all([whole]).filter(instance => instance.shirts == [8, 10, 8])
  lineup = Formation(whole.shirts)
  (Clip(found[0], whole, lineup), lineup)
}

test "the ball visits each player from the combination on, and then the goal" {
  (clip, lineup) = return_pass("goal")
  expect clip.kicks.map(kick => kick.phase) == [:combination, :combination, :follow_up, :strike]
  expect clip.kicks.map(kick => clip.ball(kick.start)) == lineup.spots_of([8, 10, 8, 9])
  expect clip.ball(0.0) == lineup.spot(8) and clip.ball(clip.length()) == Point(340.0, 22.0)
}

test "a loss leaves the ball with the last player" {
  (clip, lineup) = return_pass("loss")
  expect clip.kicks.size == 3 and clip.ball(clip.length()) == lineup.spot(9)
}
