import ../rules/lakes { Lake }

test "over the whole of every lake, the picture is at the rules' own scale" {
  for lake in Lake.all {
    for position in 0..=lake.length by 200 {
      seen = pose(F64(position + 3 * lap_length), 4020)
      expect seen.at.x.is_near(420.0 + F64(position) / 10.0, 0.001) and seen.at.y == 343.0
      expect seen.scale == 1.0 and seen.heading == 0.0
    }
  }
}

test "a bird goes all the way around without a jump, and stays in the picture" {
  for position in 0..lap_length by 50 {
    (here, next) = (pose(F64(position), 4740).at, pose(F64(position + 50), 4740).at)
    expect 3.5 < (next.x - here.x).hypot(next.y - here.y) < 6.5
    expect 60.0 < here.x < scene.width - 60.0 and here.y > 60.0
  }
}
