// The six lakes: who waits on each, and where its flock is headed.
import ./formation { Formation }
import ./place { Place, Spot }
import ./round { Round }
import ./swan { Kilograms, Swan }

// `length` is in centimeters, and `pace` is how many ticks pass in a second.
pub table Lake | title: Str       | length: Size | laps: u8 | pace: Int | is_misty: Bool {
  dawn         | "Dawn Mere"      | 8800         | 7        | 90        | false
  willow       | "Willow Water"   | 8400         | 7        | 100       | false
  tarn         | "Little Tarn"    | 6600         | 8        | 100       | false
  gale         | "Gale Loch"      | 8000         | 9        | 130       | false
  mist         | "Misty Fen"      | 8200         | 8        | 100       | true
  aurora       | "Northern Light" | 7400         | 10       | 120       | false
}

pub table advice(lake: Lake) -> Str {
  :dawn   => "One long line saves more than two short ones."
  :willow => "Two birds are already up, with nobody ahead of them. Close the gaps."
  :tarn   => "The lake is short, so keep the low places for the heavy birds."
  :gale   => "The wind is up, and everything happens faster."
  :mist   => "The mist hides the start line. Start just before a gap comes over from the left."
  :aurora => "Eight swans, eight places, and only two laps to spare."
}

pub fn Lake.next(self) -> Lake? { Lake.all.get(Int(self) + 1) }

// Something that the flock passes on its migration. Each one that it reaches earns a star.
pub data Landmark { name: Text, kilometers: Int }

pub fn Lake.landmarks(self) -> List<Landmark> {
  stops = match self {
    :dawn => [("Heron Marsh", 1200), ("Tern Sands", 1400), ("Seal Bay", 1490)]
    :willow => [("Otter Ford", 1300), ("Amber Coast", 1550), ("Eider Isle", 1700)]
    :tarn => [("Raven Pass", 1350), ("Larch Vale", 1550), ("Blue Fjord", 1750)]
    :gale => [("Gannet Rock", 1450), ("Whale Sound", 1750), ("Calm Haven", 1870)]
    :mist => [("Bittern Reeds", 1250), ("Crane Moor", 1500), ("Clear Water", 1680)]
    :aurora => [("Fox Tundra", 1500), ("Ice Cape", 1750), ("Summer Delta", 1840)]
  }

  stops.map(((name, kilometers)) => Landmark { name, kilometers })
}

pub fn Lake.stars_for(self, kilometers: Int) -> Int {
  @landmarks().count(landmark => landmark.kilometers <= kilometers)
}

pub fn Lake.new_round(self) -> Round { Round(@length, @laps, @formation(), @swans()) }

// The swans on the water, in the order that they run.
pub fn Lake.swans(self) -> List<Swan> {
  match self {
    :dawn => named([("Pip", 7), ("Alba", 8), ("Otto", 9)])
    :willow => named([("Fern", 8), ("Hugo", 11), ("Wren", 7), ("Ivy", 9)])
    :tarn => named([("Magnus", 12), ("Tansy", 7), ("Bruno", 13), ("Dot", 6), ("Edda", 11)])
    :gale =>
      named([("Skye", 9), ("Kit", 7), ("Angus", 11), ("Isla", 8), ("Rory", 10), ("Morag", 12)])
    :mist => named([("Sedge", 8), ("Maud", 10), ("Teal", 9), ("Barnaby", 12)])
    :aurora => named([
      ("Liv", 8), ("Bjorn", 12), ("Suvi", 7), ("Nils", 10),
      ("Thor", 13), ("Mo", 6), ("Aino", 9), ("Freya", 11),
    ])
  }
}

fn named(swans: [(Str, Kilograms)]) -> List<Swan> {
  swans.map(((name, kilograms)) => Swan { name, kilograms })
}

// The birds that are in the air when the player arrives.
fn Lake.formation(self) -> Formation {
  match self {
    :dawn => led_by("Greta", 10, [])
    :willow => led_by("Rowan", 10, [("Hazel", 9, :high_2), ("Alder", 10, :low_3)])
    :tarn => led_by("Sigrid", 11, [("Ash", 9, :high_3), ("Bree", 8, :low_4)])
    :gale => led_by("Fergus", 10, [("Elsie", 8, :high_4), ("Hamish", 12, :low_2)])
    :mist => led_by("Agnes", 11, [])
    :aurora => led_by("Saga", 12, [])
  }
}

fn led_by(leader: Str, weight: Kilograms, followers: [(Str, Kilograms, Place)]) -> Formation {
  var formation = Formation(Swan { name: leader, kilograms: weight })
  for (name, kilograms, place) in followers {
    _ = formation.admit(Swan { name, kilograms }, place.spot())
  }

  formation
}

// On these lakes, a swan that's let go within reach of an open place always has the time to get
// there, even on the last lap. That stops being true at about 94 m.
pub proof fn the_last_lap_is_a_whole_chance(lake: Lake, round: Round) {
  require round.lake_length == lake.length and not round.is_over()
  claim if round.liftoff() is some(liftoff) {
    round.destination() == round.formation.place_for(round.line[0], liftoff.aim)
  }

  liftoff = round.liftoff() else return
  place = round.formation.place_for(round.line[0], liftoff.aim) else return
  reach_is_near_the_flock(place, liftoff.aim)

  // So the flock is only in reach until a whole climb before the end of a lap.
  prove round.ticks % 1000 <= 900
}

// The longest reach is 680 cm, and the last places are 3800 cm behind the leader.
proof fn reach_is_near_the_flock(place: Place, from: Spot) {
  require place.squared_distance(from) <= 680 * 680
  claim -680 <= from.behind <= 4480

  across = place.spot().behind - from.behind
  prove across * across <= 680 * 680
}
