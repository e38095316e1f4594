// What the tests in this folder share. The problems that they start from are in src/helpers.tests.
import lqg

// Rounding decides whether a plant with no safe answer fails to converge, or converges and fails
// the check, so this only gives the part. It's none if the problem is accepted.
pub fn refused_part(problem: lqg.Problem) -> lqg.Part? {
  _ = lqg.Design(problem) catch lqg.Refusal(reason) {
    return match reason {
      :not_converged(part) | :unstable(part) => part
      :cannot_hold => panic("it was only refused for what's held")
    }
  }

  none
}
