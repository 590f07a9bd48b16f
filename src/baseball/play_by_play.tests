import ./samples { fresh_roster, short_book }

// The players are named by their numbers, as in "Owl 3".
fn cast(animal: Str) -> Cast {
  var roster = fresh_roster()
  for edit batter in roster.batters { batter.name = "{animal} {batter.number}" }
  for edit pitcher in roster.pitchers { pitcher.name = "{animal} {pitcher.number}" }
  Cast { name: "{animal}s", roster }
}

test "a scorebook is told batter by batter" {
  expected = """
    Owls at Moles
    Owl 14 starts on the mound for Owls.
    Mole 14 starts on the mound for Moles.

    Top of the 1st, Owls batting
      Owl 1 triples into the corner! Runner on third.
      Owl 2 lifts a sacrifice fly. Owl 1 scores. 1 out. Owls 1, Moles 0.
      Owl 3 walks on 4 pitches. Runner on first.
      * Moles: Mole 20 relieves Mole 14, by instruction 1.
      * Owls: Owl 10 pinch-runs for Owl 3, by instruction 1.
      Owl 4 homers into the parking lot! Owl 10 scores. Owls 3, Moles 0.
      * Owls: Owl 11 pinch-hits for Owl 5, by instruction 1.
      Owl 11 doubles off the fence. Runner on second.
      Owl 6 bloops a single over the infield. Runners on first and third.
      Owl 7 chases one in the dirt for strike three. 2 outs. Runners on first and third.
      Owl 8 fouls out to the catcher. 3 outs.
      (8 batted: 3 out, 3 scored, 2 left on base)

    Final: Owls 3, Moles 0.
      1 |  R  H
      3 |  3  4  Owls
      X |  0  0  Moles
    """
  expect tell(short_book(), cast("Owl"), cast("Mole")) == "{expected}\n"
}

expect [1, 2, 3, 9, 11, 12, 13, 21].map(it => ordinal(it)).join(" ")
  == "1st 2nd 3rd 9th 11th 12th 13th 21st"

expect and_list(["Al", "Bo", "Cy"]) == "Al, Bo and Cy"
