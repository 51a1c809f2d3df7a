// What a game's answers earned.
import ./game { Answer }
import ./replay { Outcome, Replay }

// This runs every answer's storm, so keep what it gives in a live value.
pub fn outcomes_of(answers: [Answer]) -> List<Outcome> {
  answers.map(answer => Replay(answer).outcome())
}

pub fn total_of(outcomes: [Outcome]) -> Int { outcomes.sum(outcome => outcome.points) }

// The position of the highest total, or the earliest of them on a tie.
pub fn first_highest(totals: [Int]) -> Int? {
  claim (result is none) == totals.is_empty()
  claim if result is some(at) {
    0 <= at < totals.size and every i, total in totals {
      if i < at { total < totals[at] } else { total <= totals[at] }
    }
  }

  totals.find(try totals.max())
}
