// The order in which proposals are served.

// Higher is better.
pub type Grade = Int where 1 <= it <= 10

pub const most_reviewers = 20

// A proposal's grades, of which it has at least one. `submitted` is its place in the order of
// submission.
pub data Score {
  submitted: Size,
  total: Int where 1 <= it <= 10 * most_reviewers,
  reviews: Int where 1 <= it <= most_reviewers,
}

// Returns none if there are no grades.
pub fn Score.of(submitted: Size, grades: [Grade]) -> Score? {
  require grades.size <= most_reviewers
  claim (result is none) == grades.is_empty()
  claim if result is some(score) {
    score.submitted == submitted and score.total == grades.sum() and score.reviews == grades.size
  }

  if grades.is_empty() { return none }
  Score { submitted, total: grades.sum(grade => Int(grade)), reviews: grades.size }
}

// Every possible count of reviews divides this, so a mean that's scaled by it is exact.
const scale = 232_792_560

// Puts the best mean grade first. Among equal means, the earlier submission is first.
pub fn ranked(scores: [Score]) -> List<Score> {
  claim is_permutation(result, scores)
  claim every later in 0..result.size {
    every earlier in 0..later {
      (a, b) = (result[earlier], result[later])
      a.total * b.reviews > b.total * a.reviews
        or (a.total * b.reviews == b.total * a.reviews and a.submitted <= b.submitted)
    }
  }

  scores.sorted_by(score => (-scaled_mean(score), score.submitted))
}

fn scaled_mean(score: Score) -> Int {
  claim result * score.reviews == score.total * scale

  score.total * (scale / score.reviews)
}
