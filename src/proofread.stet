// Takes one table from its lines to its verdicts and corrections.
import ./blocks { Block }
import ./checks { Check }
import ./corrections { Correction }
import ./figure { Figure }
import ./grid
import ./labels
import ./plan { Plan }
import ./precision { Precision, Role }
import ./rounding { Range }
import ./structure { Structure }
import ./verdicts { Judgment }

// `choices` is never empty, and begins with the one that leaves the least for rounding to explain.
pub data Suggestion { cell: Size, printed: Figure, choices: List<Correction> }

pub data Proofed {
  structure: Structure,
  precision: Precision,
  plan: Plan,
  ranges: List<Range>,
  judgment: Judgment,
  suggestions: List<Suggestion>,
}

pub fn table(block: Block, are_counts: Bool) -> Proofed {
  arranged = grid.arrange(block)
  precision = precision.of(arranged, block.notes, are_counts)
  is_all_percentages = labels.names_a_percentage(block.caption?.text else "")
  var structure = structure.infer(arranged, precision)
  (plan, roles) = settle(edit structure, precision, is_all_percentages)
  var ranges = precision.ranges(structure.grid, cell => roles[cell])
  judgment = verdicts.judge(plan.checks, ranges)

  var suggestions = List<Suggestion>()
  for cell in corrections.crossings(plan.checks, ranges) {
    :number(printed) = structure.grid.entry(cell) else continue
    found = corrections.for_cell(
      cell,
      printed,
      plan.checks,
      edit ranges,
      corrected => precision.range_of(corrected, roles[cell]),
    )
    choices = ranked(cell, found, plan.checks, ranges)
    if not choices.is_empty() { suggestions.push(Suggestion { cell, printed, choices }) }
  }

  Proofed { structure, precision, plan, ranges, judgment, suggestions }
}

// Plans the checks, and doubts any total that then adds up nowhere, as it may not be a sum at all.
// That goes by the very sums that would be judged, so it holds however the total was inferred.
// Each round but the last leaves fewer totals that are sure.
fn settle(
  edit structure: Structure,
  precision: Precision,
  is_all_percentages: Bool,
) -> (Plan, List<Role>) {
  loop {
    planned = plan.make(structure, precision)
    roles = planned.roles(structure, precision, is_all_percentages)
    ranges = precision.lenient().ranges(structure.grid, cell => roles[cell])
    doubted = planned.adding_up_nowhere(structure.grid, ranges)
    if doubted.is_empty() { return (planned, roles) }
    structure.doubt(doubted, precision)
  }
}

fn ranked(cell: Size, found: [Correction], checks: [Check], ranges: [Range]) -> List<Correction> {
  var scored = List<(i128, Correction)>()
  for correction in found {
    var corrected = copy ranges
    corrected[cell] = correction.range
    if leaves_conflict(cell, checks, corrected) { continue }
    gaps = checks
      .filter(check => check.contains(cell) and check is :sum(_, _))
      .map(check => (check.work_out(corrected).printed - corrected[check.subject()].printed).abs())
    scored.push((gaps.sum(), correction))
  }

  scored.sorted_by(((gap, _)) => gap).map(((_, correction)) => correction)
}

// A correction is no use if its sums are then impossible together. That can only be told once
// nothing else is wrong, since any other error may be the cause.
fn leaves_conflict(cell: Size, checks: [Check], ranges: [Range]) -> Bool {
  checks.all(check => check.is_possible(ranges))
    and verdicts.judge(checks, ranges).conflicts.any(conflict => {
      conflict.is_certain and conflict.checks.any(at => checks[at].contains(cell))
    })
}
