// A shape is what's left of a sequence of players when you forget who they were.
import ./possession { Shirt }

// For each touch, a shape keeps the position at which that player first had the ball. So both
// 4 8 4 9 and 7 2 7 4 become 0 1 0 3.
pub type Shape { first_touches: List<Int> }

pub fn shape_of(shirts: [Shirt]) -> Shape {
  Shape { first_touches: List.filled_by(shirts.size, touch => first_touch(shirts, touch)) }
}

fn first_touch(shirts: [Shirt], touch: Int) -> Int {
  require 0 <= touch < shirts.size
  claim 0 <= result <= touch and shirts[result] == shirts[touch]
  claim every earlier in 0..result { shirts[earlier] != shirts[touch] }

  shirts[..touch].find(shirts[touch]) else touch
}

// Numbers the players in the order that they first appear, so 4 8 4 9 has the roles 0 1 0 2.
pub fn Shape.roles(self) -> List<Int> {
  var roles = Map<Int, Int>()
  for first in @first_touches {
    if not roles.has(first) { roles[first] = roles.size }
  }

  @first_touches.map(first => roles.get(first) else panic("every player was given a role"))
}

pub fn role_letter(role: Int) -> Char { Char(u8(Int('A') + role)) }

// Spells the shape, as in "ABAC".
pub fn Shape.letters(self) -> Text { @roles().map(role => "{role_letter(role)}").join("") }

pub fn Shape.pass_count(self) -> Int { @first_touches.size - 1 }
pub fn Shape.player_count(self) -> Int { Set.of(@first_touches).size }

// Whether the ball returns to someone who has already had it.
pub fn Shape.comes_back(self) -> Bool { @player_count() < @first_touches.size }

// The rows' claims speak of these two, so this says what they mean for the players.
pub proof fn shape_describes_its_players(shirts: [Shirt]) {
  claim shape_of(shirts).pass_count() == shirts.size - 1
  claim shape_of(shirts).comes_back() == not shirts.all_distinct(shirt => shirt)
}

// Each player has one new name, no two players get the same one, and that turns `a` into `b`.
spec fn renames(names: Map<Shirt, Shirt>, a: [Shirt], b: [Shirt]) -> Bool {
  a.size == b.size
    and (every i in 0..a.size { names.get(a[i]) == b[i] })
    and (every x, x_name in names {
      every y, y_name in names { x == y or x_name != y_name }
    })
}

// Two sequences share a shape only when a renaming turns one into the other.
pub proof fn shared_shape_has_a_renaming(a: [Shirt], b: [Shirt]) {
  require shape_of(a) == shape_of(b)
  claim renames(pair_up(a, b), a, b)
}

// And no renaming changes a shape, so it's found whoever played it.
pub proof fn renaming_keeps_the_shape(names: Map<Shirt, Shirt>, a: [Shirt], b: [Shirt]) {
  require renames(names, a, b)
  claim shape_of(a) == shape_of(b)
}

// Names each player in `a` after the one in the same place in `b`. Only the proof above uses it.
fn pair_up(a: [Shirt], b: [Shirt]) -> Map<Shirt, Shirt> {
  require a.size == b.size
  claim every shirt in a { result.has(shirt) }
  claim every shirt, name in result {
    any i in 0..a.size { a[i] == shirt and b[i] == name }
  }

  var names = Map<Shirt, Shirt>()
  for i, shirt in a { names[shirt] = b[i] }
  names
}
