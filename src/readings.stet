// Chooses among the ways to read the names of a pair, or of a layout that's overridden.
import ./compare { Finding, problems }
import ./frame { Reading }
import ./words { words }

// What's found under one reading.
pub data Outcome { reading: Reading, findings: List<Finding> }

// The lowest is the best, and the earlier fields count first. So it's the reading that finds the
// least wrong, then one that asks for the smallest changes, then one that guesses no width, and
// then one that expects the simplest code. Only a layout goes by the fields that have defaults.
pub type Rank {
  problems: Int,
  notes: Int = 0,
  other_than_flips: Int = 0,
  words_to_change: Int,
  guesses_width: Bool,
  inputs_move: Bool = false,
  advice_size: Int,
}

Rank is Ordered

pub fn pair_rank(outcome: Outcome) -> Rank {
  Rank {
    problems: problems(outcome.findings),
    words_to_change: outcome.findings.sum(words_to_change),
    guesses_width: outcome.reading.x_width is not none,
    advice_size: outcome.findings.sum(finding => finding.expected().size),
  }
}

// A layout also prefers fewer notes, a wrong flip that just needs putting right, and taking no
// input to be mirrored already.
pub fn layout_rank(outcome: Outcome) -> Rank {
  (rank, findings) = (pair_rank(outcome), outcome.findings[..])
  Rank {
    ..rank,
    notes: findings.size - rank.problems,
    other_than_flips: rank.problems - findings.count(finding => finding is :wrong_flip(_, _)),
    inputs_move: outcome.reading.inputs_move,
  }
}

pub fn best_findings(outcomes: [Outcome], rank: readonly fn(Outcome) -> Rank) -> List<Finding>? {
  claim if result is some(findings) { outcomes.any(outcome => outcome.findings == findings) }

  outcomes.min_by(rank)?.findings
}

fn words_to_change(finding: Finding) -> Int {
  line = match finding {
    :not_mirrored(mismatch) | :disagrees(mismatch) => mismatch.found()
    :wrong_flip(flip, _) => flip
    else => return 0
  }

  (found, expected) = (Set.of(words(line.text)), Set.of(words(finding.expected())))
  found.difference(expected).size + expected.difference(found).size
}
