test "a shorter flight never replaces a longer one, and each lake has its own record" {
  var records = Records {}
  for flown in [1250, 1410, 990] { records.add(:dawn, flown) }
  expect records.best(:dawn) == 1410 and records.stars(:dawn) == 2
  expect records.best(:willow) is none and records.stars(:willow) == 0
}
