// Compares what two runs published. The order is ignored, since it depends on the workers.
import ./windows { Tally }

// Returns each result that the two runs didn't publish equally often, and how many more times the
// actual run did. That's negative for a result that it missed.
pub fn differences(expected: [Tally], actual: [Tally]) -> Map<Tally, Int> {
  claim every tally: Tally {
    (result.get(tally) else 0) == actual.count_of(tally) - expected.count_of(tally)
  }

  claim every _, surplus in result { surplus != 0 }

  var surpluses = Map<Tally, Int>()
  for index, tally in actual {
    invariant every other: Tally {
      (surpluses.get(other) else 0) == actual[..index].count_of(other)
    }

    surpluses.get_or_insert(tally, 0) += 1
  }

  for index, tally in expected {
    invariant every other: Tally {
      (surpluses.get(other) else 0) == actual.count_of(other) - expected[..index].count_of(other)
    }

    surpluses.get_or_insert(tally, 0) -= 1
  }

  surpluses.retain((_, surplus) => surplus != 0)
  surpluses
}
