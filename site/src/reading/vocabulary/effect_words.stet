// The words of a test's own effect sizes and intervals. A new one goes in `rows`, in the row that
// has the uses that it should have.
import ./uses { words_with }

type Use =
  // It may stand between a statistic and its p-value, as in "t(28) = 2.20, d = 0.40, p = .036". Any
  // other word could begin a test of its own, so with "dav" for "d" the two are listed apart.
  | before_p
  // It may stand between a p-value and its label, as in "p = .036, dav = 0.40, one-tailed". There
  // it may have a subscript, as in "d_z".
  | after_p
  // It names a change in R², which may stand before the p-value of a change in F, and of no other.
  | change

const rows: List<(Text, List<Use>)> = [
  ("cohen d dz g hedges", [:before_p, :after_p]),
  ("eta ges partial squared ε η ηg ηp ω ωp", [:before_p, :after_p]),
  ("cramer cramér phi v w φ ϕ", [:before_p, :after_p]),
  ("b bf ci mse n se β", [:before_p, :after_p]),
  ("adjusted and corrected p s to with", [:before_p, :after_p]),
  ("beta dav drm f hedge hr md mdiff omega or r rr", [:after_p]),
  ("confidence difference effect for interval mean odds ratio size", [:after_p]),
  ("change δ δr", [:after_p, :change]),
]

pub const before_p = words_with(Use.before_p, rows)
pub const after_p = words_with(Use.after_p, rows)
pub const changes = words_with(Use.change, rows)
