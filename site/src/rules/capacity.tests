import ./helpers { car }

test "one vehicle too many is an overload" {
  expect capacity(car(1), 20, 70) == 514
  expect load(car(1, demand: 514), 20, 70) == 100
  expect load(car(1, demand: 515), 20, 70) == 101
}

test "the suggested cycle is the shortest comfortable one, or else the least loaded" {
  easy = [Peak { cycle: 50, load: 86 }, Peak { cycle: 51, load: 85 }, Peak { cycle: 52, load: 70 }]
  hard = [Peak { cycle: 50, load: 99 }, Peak { cycle: 51, load: 95 }, Peak { cycle: 52, load: 95 }]
  expect suggested(easy)?.cycle == 51 and suggested(hard)?.cycle == 51
  expect suggested([]) is none
}
