// What a coach might call each shape of two to four passes.
import ./shape { Shape }

pub fn name_of(shape: Shape) -> Text { name_for(shape.letters()) else shape.letters() }

table name_for(letters: Str) -> Text? {
  "ABA"   => "Return pass"
  "ABC"   => "Relay"
  "ABAB"  => "Ping-pong"
  "ABAC"  => "Return and release"
  "ABCA"  => "Triangle"
  "ABCB"  => "Feed and return"
  "ABCD"  => "Chain of four"
  "ABABA" => "Rally"
  "ABABC" => "Ping-pong and out"
  "ABACA" => "Pivot"
  "ABACB" => "Return and around"
  "ABACD" => "Return and relay"
  "ABCAB" => "Carousel"
  "ABCAC" => "Triangle and back"
  "ABCAD" => "Triangle and out"
  "ABCBA" => "There and back"
  "ABCBC" => "Feed and ping-pong"
  "ABCBD" => "Up, back and through"
  "ABCDA" => "Diamond"
  "ABCDB" => "Feed the triangle"
  "ABCDC" => "Relay and return"
  "ABCDE" => "Chain of five"
  else    => none
}
