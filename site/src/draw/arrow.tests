import ../rules/circuit
import ../rules/lakes { Lake }

test "at every moment of a lap, a bird is in sight or else the arrow is, on the flock's side" {
  flock = Lake.all[each(0..Lake.all.size)].new_round().formation
  margins = scene.Margins { top: 80.0, bottom: 260.0 }
  (width, height) = each((390.0, 844.0), (320.0, 560.0), (768.0, 1024.0))
  camera = Camera(width, height, each(380.0, 800.0, 1300.0), margins: margins)
  for tick in 0..circuit.lap_ticks {
    leader = F64(circuit.leader_position(tick))
    birds = flock.members.map(member => orbit.of_place(leader, member.place).at)
    arrow = locate(camera, flock, leader)
    expect (arrow is none) == birds.any(at => camera.left <= at.x <= camera.right())
    expect birds.all(at => at.y > camera.top)
    if arrow is some(Arrow { tip, direction }) {
      expect birds.all(at => (at.x - tip.x) * direction > 0.0)
      expect camera.left < tip.x < camera.right()
      expect (tip.y - half_width - camera.top) * camera.scale > margins.top
    }
  }
}

test "a wide window never needs the arrow" {
  flock = Lake.dawn.new_round().formation
  camera = Camera(568.0, 320.0, scene.start_x)
  for tick in 0..circuit.lap_ticks {
    expect locate(camera, flock, F64(circuit.leader_position(tick))) is none
  }
}
