test "trips are tried every quarter of an hour, up to and including the latest" {
  terms = Terms { minutes: 45, fare: 100, earliest: 480, latest: 525 }
  expect terms.absences().map(absence => absence.leaves) == [480, 495, 510, 525]
}

test "there's always one departure, and none after the latest time" {
  for (earliest, latest, times) in [
    (0, 0, [0].list()),
    (487, 516, [487, 502].list()),
    (1424, 1439, [1424, 1439].list()),
  ] {
    terms = Terms { minutes: 480, fare: 7, earliest, latest }
    expect terms.absences() == times.map(leaves => Absence { leaves, minutes: 480, fare: 7 })
  }
}

test "either end of the trip's hours pushes the other along, only if it passes it" {
  var terms = Terms { minutes: 45, fare: 100, earliest: 480, latest: 600 }
  terms.set_earliest(540)
  terms.set_latest(570)
  expect terms == Terms { minutes: 45, fare: 100, earliest: 540, latest: 570 }
  terms.set_earliest(660)
  expect (terms.earliest, terms.latest) == (660, 660)
  terms.set_latest(300)
  expect (terms.earliest, terms.latest) == (300, 300)
}
