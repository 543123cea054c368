// A season's links can have hundreds of passes, and so many sparks would merge into a white line.

const most_sparks = 25

// The smallest of 1, 2, 5, 10, 20 and so on that leaves the busiest link's sparks apart.
pub fn passes_per_spark(busiest: Int) -> Int {
  var scale = 1
  loop {
    for step in [1, 2, 5] {
      if busiest <= most_sparks * step * scale { return step * scale }
    }

    scale *= 10
  }
}

expect [0, 25, 26, 125, 126, 422].map(passes_per_spark) == [1, 1, 2, 5, 10, 20]
