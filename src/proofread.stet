// Takes one table from its lines to its verdicts and corrections.
import ./blocks { Block }
import ./checks { Check, Direction }
import ./clarity
import ./corrections { Correction }
import ./figure { Figure }
import ./grid { Grid }
import ./labels
import ./layout
import ./plan { Plan }
import ./portions { Portion }
import ./precision { Precision, Role }
import ./rounding { Range }
import ./slips
import ./structure { Structure }
import ./unmarked
import ./verdicts { Judgment }
import ./wholes { Wholes }

// `choices` is never empty, and begins with the one that leaves the least for rounding to explain.
pub data Suggestion { cell: Size, printed: Figure, choices: List<Correction> }

pub data Proofed {
  structure: Structure,
  precision: Precision,
  wholes: Wholes,
  plan: Plan,
  roles: List<Role>,
  ranges: List<Range>,
  judgment: Judgment,
  suggestions: List<Suggestion>,
  is_unclear: Bool,  // The figures may be coarser than `ranges` says, so nothing can be blamed.
}

pub fn table(block: Block, are_counts: Bool) -> Proofed {
  claim if succeeds {
    every suggestion in result.suggestions {
      is_sound(
        suggestion, result.structure.grid, result.precision, result.roles, result.plan.checks,
        result.ranges,
      )
    }
  }

  // Rule 5 of NOTES.md: only a check can be an error or lead to a correction, and none is a guess.
  claim if succeeds {
    every check in result.plan.checks { is_sure(check, result.structure, result.wholes) }
  }

  claim if succeeds {
    are_settled(result.plan, result.structure.grid, result.precision, result.roles)
  }

  claim if succeeds {
    result.structure.grid == layout.arrange(block)
      and result.precision == precision.of(result.structure.grid, block.notes, are_counts)
  }

  // The verdicts are `judge`'s, on the ranges of the printed figures.
  claim if succeeds {
    result.precision.are_counts == are_counts
      and result.precision.are_ranges_for(result.ranges, result.structure.grid, result.roles)
      and result.judgment == verdicts.judge(result.plan.checks, result.ranges)
      and result.judgment.accounts_for(result.plan.checks)
  }

  // Rule 10 of NOTES.md: every counted cell is accounted for, and each that's sure is checked.
  claim if succeeds {
    covers_counts(result.plan, result.wholes, result.structure.grid)
  }

  // Rule 12 of NOTES.md: only a check that fails can be an error, or lead to a correction.
  claim if succeeds {
    spares_unmarked_rows(result.plan, result.structure.grid, result.ranges)
  }

  // Rule 9 of NOTES.md: nothing is corrected if the rounding is unclear.
  claim if succeeds {
    result.is_unclear
        == clarity.is_unclear(block, result.structure.grid, result.precision, result.roles)
      and (result.suggestions.is_empty() or not result.is_unclear)
  }

  arranged = layout.arrange(block)
  precision = precision.of(arranged, block.notes, are_counts)
  is_all_percentages = labels.names_a_percentage(block.caption?.text else "")
  var structure = structure.infer(arranged, precision)
  (plan, roles, wholes, settled) = settle(edit structure, precision, is_all_percentages)
  var ranges = settled
  judgment = verdicts.judge(plan.checks, ranges)
  is_unclear = clarity.is_unclear(block, structure.grid, precision, roles)
  suggestions: List<Suggestion> = if is_unclear {
    []
  } else {
    suggest(structure.grid, precision, roles, plan.checks, edit ranges)
  }

  Proofed { structure, precision, wholes, plan, roles, ranges, judgment, suggestions, is_unclear }
}

spec fn is_sure(check: Check, structure: Structure, found: Wholes) -> Bool {
  plan.is_sure(check, structure) or (check is :portion(portion) and found.has_checked(portion))
}

spec fn covers_counts(planned: Plan, found: Wholes, grid: Grid) -> Bool {
  found.account_for(grid) and every portion: Portion {
    if found.has_checked(portion) { planned.checks.has(Check.portion(portion)) }
  }
}

spec fn spares_unmarked_rows(planned: Plan, grid: Grid, ranges: [Range]) -> Bool {
  every check in planned.checks {
    if unmarked.is_its_sum(check, grid) { check.is_within_rounding(ranges) }
  }
}

// Rules 3 and 4 of NOTES.md. Each choice is judged by the range that its own text would be given.
spec fn is_sound(
  suggestion: Suggestion,
  grid: Grid,
  precision: Precision,
  roles: [Role],
  checks: [Check],
  ranges: [Range],
) -> Bool {
  opaque
  role = roles.get(suggestion.cell) else return false
  grid.entry(suggestion.cell) == :number(suggestion.printed)
    and corrections.is_crossing(suggestion.cell, checks, ranges)
    and not suggestion.choices.is_empty()
    and every choice in suggestion.choices {
      slips.is_one_slip(suggestion.printed.text.bytes, choice.figure.text.bytes)
        and figure.parse(choice.figure.text) == choice.figure
        and precision.is_range_of(choice.range, choice.figure, role)
        and corrections.repairs(suggestion.cell, choice.range, checks, ranges)
    }
}

fn suggest(
  grid: Grid,
  precision: Precision,
  roles: [Role],
  checks: [Check],
  edit ranges: List<Range>,
) -> List<Suggestion> {
  claim ranges == old ranges
  claim every suggestion in result { is_sound(suggestion, grid, precision, roles, checks, ranges) }

  var suggestions = List<Suggestion>()
  for cell in corrections.crossings(checks, ranges) {
    invariant every suggestion in suggestions {
      is_sound(suggestion, grid, precision, roles, checks, old ranges)
    }

    :number(printed) = grid.entry(cell) else continue
    found = corrections.for_cell(cell, printed, checks, edit ranges, precision, roles[cell])
    choices = ranked(cell, found, checks, ranges)
    if choices.is_empty() { continue }
    prove every choice in choices { corrections.repairs(cell, choice.range, checks, old ranges) }
    suggestions.push(Suggestion { cell, printed, choices })
  }

  suggestions
}

// Rule 7 of NOTES.md: no total that's checked misses in all of its sums. Counts get the benefit of
// rounding here.
spec fn are_settled(planned: Plan, grid: Grid, precision: Precision, roles: [Role]) -> Bool {
  any ranges: [Range] {
    Precision { ..precision, are_counts: false }.are_ranges_for(ranges, grid, roles)
      and planned.adds_up_somewhere(grid, ranges)
  }
}

// Plans the checks, and doubts any total that then adds up nowhere, as it may not be a sum at all.
// Nor may an unmarked row that misses anywhere. That goes by the very sums that would be judged, so
// it holds however the total was inferred. Each round but the last leaves fewer totals that are
// sure.
fn settle(
  edit structure: Structure,
  precision: Precision,
  is_all_percentages: Bool,
) -> (Plan, List<Role>, Wholes, List<Range>) {
  claim structure.grid == old structure.grid
  claim every check in result.0.checks { is_sure(check, structure, result.2) }
  claim covers_counts(result.0, result.2, structure.grid)
  claim are_settled(result.0, structure.grid, precision, result.1)
  claim spares_unmarked_rows(result.0, structure.grid, result.3)
  claim precision.are_ranges_for(result.3, structure.grid, result.1)

  loop {
    var planned = plan.make(structure, precision)
    roles = planned.roles(structure, precision, is_all_percentages)
    ranges = precision.ranges(structure.grid, cell => roles[cell])
    found = wholes.infer(structure, ranges)
    planned.checks.append(found.checked().map(portion => Check.portion(portion)))
    lenient = precision.lenient().ranges(structure.grid, cell => roles[cell])
    var doubted = planned.adding_up_nowhere(structure.grid, lenient)
    missing = unmarked.failing_rows(planned.checks, structure.grid, ranges)
    if doubted.is_empty() and missing.is_empty() { return (planned, roles, found, ranges) }
    for row in missing { doubted.add((Direction.down, row)) }
    structure.doubt(doubted, precision)
  }
}

fn ranked(cell: Size, found: [Correction], checks: [Check], ranges: [Range]) -> List<Correction> {
  claim every choice in result { found.has(choice) }

  var scored = List<(i128, Correction)>()
  for correction in found {
    var corrected = copy ranges
    corrected[cell] = correction.range
    if leaves_conflict(cell, checks, corrected) { continue }
    gaps = checks
      .filter(check => check.contains(cell) and check is :sum(_, _))
      .map(check => (check.work_out(corrected).printed - corrected[check.subject()].printed).abs())
    scored.push((gaps.sum(), correction))
  }

  scored.sorted_by(((gap, _)) => gap).map(((_, correction)) => correction)
}

// A correction is no use if its sums are then impossible together. Any other error may be the cause
// of a conflict, so the sums that share a figure with one are left out.
fn leaves_conflict(cell: Size, checks: [Check], ranges: [Range]) -> Bool {
  failing = checks.filter(check => not check.is_possible(ranges))
  suspects = Set.of(failing.flat_map(check => check.cells()))
  clear = checks.filter(check => not check.cells().any(other => suspects.has(other)))
  verdicts.judge(clear, ranges).conflicts.any(conflict => {
    conflict.is_certain and conflict.checks.any(at => clear[at].contains(cell))
  })
}
