const light = Swan { name: "Pip", kilograms: 6 }
const heavy = Swan { name: "Bruno", kilograms: 13 }

test "a light swan flies after 24 meters, and a heavy one after 52" {
  expect light.climb_after(2399) is none and light.climb_after(2400) == 1500
  expect heavy.climb_after(5199) is none and heavy.climb_after(5200) == 1500
}

test "each five meters of extra run buy four meters of height" {
  expect light.climb_after(2900) == 1900
  expect heavy.climb_after(7700) == 3500
}

test "a light swan swerves further" { expect light.reach() == 680 and heavy.reach() == 540 }

test "each kilogram takes 20 cm off the reach" {
  reaches = List.filled_by(8, i => Swan { name: "", kilograms: 6 + i }.reach())
  expect reaches == [680, 660, 640, 620, 600, 580, 560, 540]
}

test "a run starts from rest, and never goes backward or jumps" {
  expect run_after(0) == 0 and run_after(50) == 625 and run_after(150) == 3125
  for ticks in 0..500 {
    expect 0 <= run_after(ticks + 1) - run_after(ticks) <= top_speed
  }
}
