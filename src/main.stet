// totals [--counts] [FILE]
import cli
import io
import ./report { Report }

// Proofreads the totals and percentages in a manuscript's plain text tables. Reads standard input
// if there's no FILE. Exits with 1 for errors, with 3 for questions alone, and with 2 if it
// couldn't do its work.
data Options {
  file: cli.FileOrDash?,
  counts: Bool,  // whole numbers are exact counts, and weren't rounded
}

Options is cli.Cli { file as "FILE" }

// The manuscript is never changed.
claim never uses files except [files.read]

const trouble: u8 = 2

fn exit_code(found: Report) -> u8 {
  claim (result == 0) == (found.errors <= 0 and found.questions <= 0)
  claim (result == 1) == (found.errors > 0)

  if found.errors > 0 { 1 } else if found.questions > 0 { 3 } else { 0 }
}

fn main() -> u8 {
  // The report is all that's printed, and it decides the exit code.
  claim every report.of(_, _) returned found {
    result == trouble or (io.printed() == found.text.bytes and result == exit_code(found))
  }

  claim before report.of(text, are_counts) {
    (any io.Reader.read_all returned input { text.bytes == input })
      and any cli.read<Options>(_, _, _, _, _) returned options { are_counts == options.counts }
  }

  options = cli.read<Options>("totals") catch e { return cli.report(e) }
  bytes = io.reader_or_stdin(options.file?.path()).read_all() catch e {
    return io.report(trouble, "totals: {e}")
  }

  manuscript =
    bytes.utf8() else return io.report(trouble, "totals: the manuscript isn't UTF-8 text")
  found = report.of(manuscript, are_counts: options.counts)
  io.with_stdout(add => add(found.text)) catch e {
    return io.report(trouble, "totals: the report is incomplete: {e}")
  }

  exit_code(found)
}
