// Judges each check of a table.
import ./checks { Check }
import ./clashes { Multiple }
import ./rounding { Range, Sum }
import ./unround

pub type Verdict =
  | exact
  | excused
  | error
  | in_conflict  // Rounding could explain this mismatch alone, but not along with the other sums.

// Checks that rounding wasn't found to explain together, by their index.
pub data Conflict { checks: List<Int>, is_certain: Bool }

pub data Judgment {
  verdicts: List<Verdict>,
  conflicts: List<Conflict>,
  unrounded: List<i128>,  // figures that suit every sum that's exact or excused
}

// Every check has a verdict, and a mismatch that's neither excused nor an error is in a conflict.
pub spec fn Judgment.accounts_for(self, checks: [Check]) -> Bool {
  @verdicts.size == checks.size and every at, verdict in @verdicts {
    if verdict is :in_conflict {
      any conflict in @conflicts { conflict.checks.has(at) }
    }
  }
}

pub fn judge(checks: [Check], ranges: [Range]) -> Judgment {
  claim result.accounts_for(checks)

  // One set of figures, which would print as the table does, makes every excused sum come out,
  // along with every sum that adds up as printed.
  claim rounding.could_print_as(result.unrounded, ranges)
  claim every at, check in checks {
    if result.verdicts[at] is :exact | :excused and check is :sum(sum, _) {
      rounding.comes_out(sum, result.unrounded)
    }
  }

  claim every at, check in checks {
    if check is :sum(sum, _) {
      (result.verdicts[at] is :exact) == rounding.adds_up_as_printed(sum, ranges)
    }
  }

  // No sum is an error if any such figures make it come out.
  claim every at, check in checks {
    every values: [i128] {
      if check is :sum(sum, _)
          and rounding.could_print_as(values, ranges)
          and rounding.comes_out(sum, values) {
        result.verdicts[at] is not :error
      }
    }
  }

  // Nor are sums called impossible together if any such figures make them all come out.
  claim every conflict in result.conflicts {
    if conflict.is_certain { are_impossible(conflict.checks, checks, ranges) }
  }

  // Everything that's out of rounding's reach is an error.
  claim every at, check in checks {
    (result.verdicts[at] is :error) == not check.is_within_rounding(ranges)
  }

  (unrounded, conflicts) = search(checks, ranges)
  if not rounding.are_in_range(unrounded, ranges) { panic("the search left a figure's range") }
  contested = Set.of(conflicts.flat_map(conflict => conflict.checks))
  verdicts = List.filled_by(checks.size, at => verdict_on(checks[at], ranges, contested.has(at)))
  for at, check in checks {
    if verdicts[at] is :exact | :excused and check is :sum(sum, _) and not sum.is_exact(unrounded) {
      panic("the search left a sum unsolved, and reported no conflict")
    }
  }

  Judgment { verdicts, conflicts, unrounded }
}

// The search takes in the sums that add up as printed too, since they limit the others.
fn search(checks: [Check], ranges: [Range]) -> (List<i128>, List<Conflict>) {
  var sums = List<Sum>(), indexes = List<Int>(), failing = List<Sum>()
  for at, check in checks {
    :sum(sum, _) = check else continue
    if sum.is_possible(ranges) {
      sums.push(sum)
      indexes.push(at)
    } else {
      failing.push(sum)
    }
  }

  proposal = unround.propose(sums, ranges, failing)
  conflicts = proposal.conflicts.map(
    found => confirmed(found.sums.map(sum => indexes[sum]), found.times, checks, ranges)
  )
  (proposal.values, conflicts)
}

fn confirmed(take at_fault: List<Int>, times: [Int], checks: [Check], ranges: [Range]) -> Conflict {
  claim if result.is_certain { are_impossible(result.checks, checks, ranges) }

  mix = List.filled_by(at_fault.size, n => {
    :sum(sum, _) = checks[at_fault[n]] else panic("only sums are searched")
    Multiple { sum, times: times[n] }
  })

  Conflict { checks: at_fault, is_certain: clashes.is_impossible(mix, ranges) }
}

pub spec fn are_impossible(indexes: [Int], checks: [Check], ranges: [Range]) -> Bool {
  every values: [i128] {
    if rounding.could_print_as(values, ranges) {
      any at in indexes {
        checks.get(at) is some(:sum(sum, _)) and not rounding.comes_out(sum, values)
      }
    }
  }
}

fn verdict_on(check: Check, ranges: [Range], is_contested: Bool) -> Verdict {
  if not check.is_possible(ranges) { return :error }
  if check.is_exact(ranges) { return :exact }
  if is_contested { :in_conflict } else { :excused }
}
