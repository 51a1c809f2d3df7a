test "a watched tower rocks at its own period, from rest to rest" {
  watched = Tower { ..tower.invent_skyline(1)[0], period: 40 }
  sways = [0.0, 2.0, 3.0, 4.0, 5.0, 9.0, 12.0].map(at => Pose.watched(watched, at).frame.sway)
  for i, expected in [0.0, 0.0, -5.0, 0.0, 5.0, 5.0, 0.0] {
    expect sways[i].is_near(expected, 1e-9)
  }
}
