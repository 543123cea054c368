// The one way that the page rounds a count.

// The whole number that's nearest to `over / under`. A half rounds up.
pub fn nearest_whole(over: Int, under: Int) -> Int {
  claim if over >= 0 and under > 0 { -under < 2 * (result * under - over) <= under }

  (2 * over + under) / (2 * under)
}

expect [0, 1, 2, 3, 4, 5, 6].map(over => nearest_whole(over, 4)) == [0, 0, 1, 1, 1, 1, 2]
expect [2, 3, 7, 8].map(over => nearest_whole(over, 5)) == [0, 1, 1, 2]
