import ./possession { Ending, Possession, Shirt }

// With so few players, generated possessions often repeat a link or a shape.
pub type FewShirts = Int where 1 <= it <= 5
pub data Play { shirts: List<FewShirts>, ending: Ending }

// Makes generated plays legal by starting each with shirt 1 and dropping passes to oneself.
pub fn possessions_from(plays: [Play]) -> List<Possession> {
  plays.map(play => {
    var shirts: List<Shirt> = [1]
    for shirt in play.shirts {
      if shirts.last() != shirt { shirts.push(shirt) }
    }

    Possession { shirts, ending: play.ending }
  })
}
