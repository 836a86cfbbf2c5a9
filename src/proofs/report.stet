// The terms in which the report's claims tie its lines to the verdicts and corrections.
part of report

spec fn Statement.is_query(self) -> Bool { @tag is :error | :question }

// Says whether a line either commits us to nothing, or follows from one of these tables.
spec fn Statement.is_borne_out(self, tables: [Block], are_counts: Bool) -> Bool {
  not @is_a_ruling() or any block in tables {
    proofread.table(block, are_counts) returns table and @follows_from(table)
  }
}

spec fn Statement.is_a_ruling(self) -> Bool {
  @tag is :correction | :error | :excuse or (@tag is :verdict and approves(@sentence))
}

spec fn Statement.follows_from(self, table: Proofed) -> Bool {
  match @tag {
    :correction => not table.is_unclear and offers_suggestion(@sentence, table)
    :error => not table.is_unclear and (describes(@sentence, :error, table) or has_clash(table))
    :excuse => describes(@sentence, :excused, table)
    else => is_clean(table)
  }
}

spec fn approves(verdict: Str) -> Bool {
  verdict.ends_with("is justified.") or verdict.ends_with("agree exactly.")
}

spec fn offers_suggestion(sentence: Str, table: Proofed) -> Bool {
  any suggestion in table.suggestions { correction(suggestion, table.structure.grid) == sentence }
}

spec fn describes(sentence: Str, verdict: Verdict, table: Proofed) -> Bool {
  any at, check in table.plan.checks {
    table.judgment.verdicts.get(at) == verdict
      and explain.mismatch(check, table.structure.grid, table.ranges) == sentence
  }
}

// Some sums are impossible together, and neither another error nor an unmarked row could be the
// cause.
spec fn has_clash(table: Proofed) -> Bool {
  not table.judgment.verdicts.has(Verdict.error) and any conflict in table.judgment.conflicts {
    conflict.is_certain and every at in conflict.checks {
      table.plan.checks.get(at) is some(check)
        and not unmarked.is_its_sum(check, table.structure.grid)
    }
  }
}

spec fn is_clean(table: Proofed) -> Bool {
  not questions.needs_a_question(table)
    and every verdict in table.judgment.verdicts { verdict is :exact | :excused }
}

spec fn is_clean_table(block: Block, are_counts: Bool) -> Bool {
  proofread.table(block, are_counts) returns table and is_clean(table)
}

spec fn Findings.follow_from(self, table: Proofed) -> Bool {
  (every sentence in @corrections { offers_suggestion(sentence, table) })
    and (every sentence in @errors { describes(sentence, :error, table) or has_clash(table) })
    and (every sentence in @excused { describes(sentence, :excused, table) })
    and (is_clean(table) or not @errors.is_empty() or not @questions.is_empty())
}

// Each check that's beyond rounding is worded in full, at the end of an error or a question.
spec fn shows_errors_of(block: Block, are_counts: Bool, statements: [Statement]) -> Bool {
  every error: Text {
    if proofread.table(block, are_counts) returns table and describes(error, :error, table) {
      any statement in statements { statement.is_query() and statement.sentence.ends_with(error) }
    }
  }
}

spec fn Findings.show_errors_of(self, table: Proofed) -> Bool {
  every error: Text {
    if describes(error, :error, table) {
      @errors.has(error) or any question in @questions { question.ends_with(error) }
    }
  }
}

spec fn Findings.only_ask(self) -> Bool {
  @corrections.is_empty()
    and @errors.is_empty()
    and @excused.is_empty()
    and not @questions.is_empty()
}

spec fn Findings.include(self, statement: Statement) -> Bool {
  match statement.tag {
    :correction => @corrections.has(statement.sentence)
    :error => @errors.has(statement.sentence)
    :excuse => @excused.has(statement.sentence)
    :verdict => not approves(statement.sentence) or (@errors.is_empty() and @questions.is_empty())
    else => true
  }
}
