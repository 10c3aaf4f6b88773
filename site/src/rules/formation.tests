const leader = Swan { name: "Greta", kilograms: 10 }

// This swan can reach 600 cm.
const newcomer = Swan { name: "Alba", kilograms: 10 }

test "a newcomer takes the nearer of two places that it can reach" {
  formation = Formation(leader)
  expect formation.place_for(newcomer, Spot { behind: 950, height: 3301 }) == :high_1
  expect formation.place_for(newcomer, Spot { behind: 950, height: 3299 }) == :low_1
}

test "a tie goes forward, and then to the high wing" {
  formation = Formation(leader)
  expect formation.place_for(newcomer, Spot { behind: 950, height: 3300 }) == :high_1
  expect formation.place_for(newcomer, Spot { behind: 1425, height: 2760 }) == :low_1
}

test "halfway between any two neighbors on a wing, a swan takes the one in front" {
  swan = Swan { name: "Pip", kilograms: 6 }
  (behind, height, front) = each(
    (1425, 3840, Place.high_1),
    (2375, 4200, Place.high_2),
    (3325, 4560, Place.high_3),
    (1425, 2760, Place.low_1),
    (2375, 2400, Place.low_2),
    (3325, 2040, Place.low_3),
  )
  expect Formation(leader).place_for(swan, Spot { behind, height }) == front
  expect Formation(leader).place_for(swan, Spot { behind: behind + 1, height })?.ahead() == front
}

test "a place that's taken is passed over, until there's none in reach" {
  var formation = Formation(leader)
  spot = Spot { behind: 950, height: 3400 }
  expect formation.admit(newcomer, spot) == :high_1
  expect formation.admit(newcomer, spot) == :low_1
  expect formation.admit(newcomer, spot) is none
  expect formation.members.map(member => member.place) == [:lead, :high_1, :low_1]
}

test "reach is a circle, and its edge counts" {
  formation = Formation(leader)

  // The last place on the high wing is 3800 behind and 4740 up.
  expect formation.place_for(newcomer, Spot { behind: 4160, height: 5220 }) == :high_4
  expect formation.place_for(newcomer, Spot { behind: 4160, height: 5221 }) is none
  expect formation.place_for(newcomer, Spot { behind: 4161, height: 5220 }) is none
}

test "nobody takes the lead from the leader" {
  expect Formation(leader).place_for(newcomer, Place.lead.spot()) is none
}

test "a full formation turns everyone away" {
  var formation = Formation(leader)
  for place in Place.all[1..] { expect formation.admit(newcomer, place.spot()) == place }
  for place in Place.all { expect formation.admit(newcomer, place.spot()) is none }
}
