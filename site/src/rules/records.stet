// The furthest that a flock has flown from each lake.
import json { Json }
import ./lakes { Lake }

// The keys are the lakes' names, so a lake can be added without spoiling what's been saved.
pub data Records { kilometers: Map<Text, Int> = Map() }
pub Records is Json

pub fn Records.best(self, lake: Lake) -> Int? { @kilometers.get(lake.name) }

pub fn Records.stars(self, lake: Lake) -> Int { lake.stars_for(@best(lake) else 0) }

pub fn Records.add(edit self, lake: Lake, flown: Int) {
  claim @best(lake) == max(flown, old @best(lake) else flown)
  claim every other: Lake { other == lake or @best(other) == old @best(other) }

  @kilometers[lake.name] = max(flown, @best(lake) else flown)
}
