import ./game { Game }
import ./timing { quickest_period, slowest_period }

test "a watched tower rocks at its own period, from rest to rest" {
  watched = Tower { ..tower.invent_skyline(1)[0], period: 40 }
  sways = [0.0, 2.0, 3.0, 4.0, 5.0, 9.0, 12.0].map(at => Pose.watched(watched, at).frame.sway)
  for i, expected in [0.0, 0.0, -5.0, 0.0, 5.0, 5.0, 0.0] {
    expect sways[i].is_near(expected, 1e-9)
  }
}

test "every tower is watched at its true speed" {
  period = each(quickest_period..=slowest_period)
  watched = Tower { ..tower.invent_skyline(1)[0], period }

  // The rocking is at its full width from 1.5 s to 10.5 s.
  for quarter in 0..24 {
    seconds = F64(quarter * period) / 40.0
    if 1.5 <= seconds <= 10.5 {
      expect Pose.watched(watched, seconds).frame.sway
        .is_near([0.0, 5.0, 0.0, -5.0][quarter % 4], 1e-9)
    }
  }
}

test "afterward, the tower and both pendulums each keep their own true time" (
  seed: Int,
  length: u8,
) {
  var played = Game(seed)
  played.lock(played.towers[0].fit(length))
  answer = played.answers()[0]
  replay = Replay(answer)
  (yours, best) = (F64(answer.cable) / 10.0, F64(answer.tower.best_cable()) / 10.0)
  expect swings_in(F64(answer.tower.period) / 10.0, at => afterward(replay, at).damped.frame.sway)
  expect swings_in(tau * (yours / 9.81).sqrt(), at => afterward(replay, at).damped.frame.angle)
  expect swings_in(tau * (best / 9.81).sqrt(), at => Pose.of_best(answer, at).frame.angle)
}

// Whether something starts well to the left, and takes this long to go across and come back.
fn swings_in(seconds: F64, position: fn(F64) -> F64) -> Bool {
  start = position(0.0)
  start < -0.1
    and position(seconds / 4.0).is_near(0.0, 1e-9)
    and position(seconds / 2.0).is_near(-start, 1e-9)
    and position(seconds).is_near(start, 1e-9)
}
