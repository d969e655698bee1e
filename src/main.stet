// kiln-lots SHEET

import cli
import io
import system
import ./report { report }
import ./sheet

// Prints each workshop's exact chance of each kiln position when lots decide who chooses first,
// under straight turns (1 2 3, 1 2 3) and back-and-forth turns (1 2 3, 3 2 1).
//
// SHEET is a text file like this one, with up to eight workshops, or - for standard input.
//
//     positions: Door, Middle, Top
//
//     workshop: Lan
//     needs: 2
//     prefers: Middle, Door
//     too tall for: Top
data Options { sheet: cli.FileOrDash }

Options is cli.Cli { sheet as "SHEET" }

fn main() -> u8 {
  options = cli.read<Options>("kiln-lots") catch e { return cli.report(e) }
  bytes = io.reader_or_stdin(options.sheet.path()).read_all() catch e {
    return io.report(2, "kiln-lots: {options.sheet}: {e.reason}")
  }

  text = bytes.utf8() else return io.report(1, "kiln-lots: the sheet has to be saved as UTF-8")
  kiln = sheet.read(text) catch mistake {
    message = system.unquoted_line(mistake.problem.message())
    return io.report(1, "kiln-lots: line {mistake.line}: {message}")
  }

  io.write_stdout(report(kiln)) catch e { return io.report(3, "kiln-lots: output was lost: {e}") }

  0
}
