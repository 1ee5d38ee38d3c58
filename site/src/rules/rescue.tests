// This many minutes after sunrise on a day of February.
fn february(date: Int, minutes: Int = 0) -> Int { (date + 30) * 86_400 + minutes * 60 }

test "a win adds up the cubs' hours, and only then rounds them down" {
  var rescue = Rescue()
  rescue.bring_home(february(10, minutes: 12 * 60 + 30))
  rescue.lose_heart()
  rescue.bring_home(february(14, minutes: 10 * 60 + 15))
  expect rescue.outcome is none
  rescue.bring_home(february(18, minutes: 14 * 60 + 30))
  expect rescue.outcome == :won(Win { hearts: 2, hours: 37 })
}

test "a cub is in time until the last second before its sunrise" {
  var rescue = Rescue()
  rescue.bring_home(february(14) - 1)
  rescue.bring_home(february(18) - 1)
  var late = copy rescue
  rescue.bring_home(february(22) - 1)
  expect rescue.outcome == :won(Win { hearts: 3, hours: 287 })
  late.bring_home(february(22))
  expect late.outcome == :out_of_time
}

test "no cub is out between one's homecoming and the next one's sunrise" {
  var rescue = Rescue()
  expect not rescue.is_cub_out(39) and rescue.is_cub_out(40) and rescue.deadline_day() == 44
  rescue.bring_home(february(11))
  expect not rescue.is_cub_out(43) and rescue.is_cub_out(44) and rescue.deadline_day() == 48
}

test "the third tumble loses, whatever comes after it" {
  var rescue = Rescue()
  rescue.bring_home(february(10))
  rescue.bring_home(february(14))
  for _ in 0..4 { rescue.lose_heart() }
  rescue.bring_home(february(18))
  rescue.pass_time(february(28))
  expect rescue.outcome == :out_of_hearts and rescue.hearts == 0
}
