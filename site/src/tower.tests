test "a skyline has ten different towers, one in each half second from 2 to 7" (seed: Int) {
  towers = invent_skyline(seed)
  expect Set.of(towers.map(tower => tower.design)).size == 10
  expect towers.map(tower => tower.period / 5).sorted() == [4, 5, 6, 7, 8, 9, 10, 11, 12, 13]
}

test "the order of the towers gives nothing away" {
  first_bands = List.filled_by(200, seed => invent_skyline(seed)[0].period / 5)
  expect Set.of(first_bands).size == 10
}

test "the winch stops at both ends of the shaft" {
  tower = Tower { ..invent_skyline(1)[0], shaft: 140 }
  expect tower.fit(-3) == 7 and tower.fit(55) == 55 and tower.fit(999) == 130
}
