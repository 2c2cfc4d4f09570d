fn seen(age: Size, held: Int, returned: Int, damaged: Int = 0) -> Lesson {
  var lesson = Lesson {}
  lesson.observe(age, held * one_copy, returned, damaged)
  lesson
}

test "with no lessons, nothing is expected back" {
  expect learn([]).return_chance(each(0, 20, 500)) == 0
}

test "titles count by their size, and only at the ages that they've reached" {
  learned = learn([seen(10, 100, 50), seen(10, 900, 50), seen(3, 5000, 0)])
  expect learned.return_chance(10) == 100_000
  expect learned.return_chance(3) == 0 and learned.return_chance(11) == 0
}

test "stock of a year and older is counted together" {
  expect learn([seen(60, 100, 20), seen(300, 100, 0)]).return_chance(each(52, 99)) == 100_000
}

test "one returned copy is weak evidence of timing, and of damage" {
  learned = learn([seen(10, 1, 1, damaged: 1)])
  expect learned.return_chance(10) == 20_000 and learned.damage_rate == 20_000
  expect learn([seen(10, 100, 3, damaged: 1)]).damage_rate == 20_000
}

test "titles' returns are pooled before they're counted against 50, and the rate is rounded up" {
  expect learn([seen(10, 100, 30, damaged: 20), seen(3, 100, 30)]).damage_rate == 333_334
  expect learn([]).damage_rate == 0
}

test "a shop can return more than it was thought to hold" {
  expect learn([seen(10, 10, 80)]).return_chance(10) == everything
}

test "only a sample of under 50 copies is made up, and never the sales rate" {
  wider = learn([
    Lesson { ..seen(10, 100, 50, damaged: 20), reported_stock: 90_000, reported_sales: 9000 },
  ])
  thin = learn([seen(10, 40, 10)], wider)
  expect thin.return_chance(10) == 300_000 and thin.damage_rate == 400_000 and thin.sales_rate == 0

  ample = learn([seen(10, 50, 0), seen(3, 100, 50)], wider)
  expect ample.return_chance(10) == 0 and ample.damage_rate == 0
}

test "borrowed returns have the worse damage rate, and only a made-up age with returns borrows" {
  wider = learn([seen(10, 100, 50, damaged: 20)])
  (held, damaged, rate) = each((49, 5, 400_000), (49, 30, 600_000), (50, 5, 100_000))
  expect learn([seen(10, held, 0), seen(3, 100, 50, damaged)], wider).damage_rate == rate

  // Too few copies back are still made up at the wider rate.
  expect learn([seen(10, 50, 10)], wider).damage_rate == 320_000
}
