// kiln-lots SHEET [--brief | --drawn NAME NAME ...]

import cli
import io
import system
import ./brief { brief }
import ./draw_report { draw_report }
import ./drawn
import ./report { report }
import ./sheet

// Prints each workshop's exact chance of each kiln position when lots decide who chooses first,
// under straight turns (1 2 3, 1 2 3) and back-and-forth turns (1 2 3, 3 2 1).
//
// SHEET is a text file like this one, with up to eight workshops, or - for standard input.
//
//     positions: Door, Middle, Top
//
//     workshop: Lan
//     needs: 2
//     prefers: Middle, Door
//     too tall for: Top
//     protected: yes
data Options {
  sheet: cli.FileOrDash,
  brief: Bool,               // print one page in plain words, in place of the report
  drawn: Bool,               // play out the draw that was made, in place of the report
  names: List<cli.AnyText>,  // after --drawn, every workshop, first lot first
}
  where not (brief and drawn), "--brief and --drawn can't be used together",
    drawn or names.is_empty(), "after the sheet, expected --drawn and then the workshops' names"

Options is cli.Cli { sheet as "SHEET", names as "NAME" }

fn main() -> u8 {
  options = cli.read<Options>("kiln-lots", prints_help: false) catch e {
    if e.reason is not :help { return cli.report(e) }
    return print(e.help.map(line => "{line}\n").join(""))
  }

  bytes = io.reader_or_stdin(options.sheet.path()).read_all() catch e {
    return io.report(2, "kiln-lots: {options.sheet}: {e.reason}")
  }

  text = bytes.utf8() else return io.report(1, "kiln-lots: the sheet has to be saved as UTF-8")
  kiln = sheet.read(text) catch mistake {
    message = system.unquoted_line(mistake.problem.message())
    return io.report(1, "kiln-lots: line {mistake.line}: {message}")
  }

  output = if options.drawn {
    order = drawn.order_of(kiln, options.names.map(name => name.text())) catch problem {
      return io.report(2, "kiln-lots: --drawn: {system.unquoted_line(problem.message())}")
    }

    draw_report(kiln, order)
  } else if options.brief {
    brief(kiln)
  } else {
    report(kiln)
  }

  print(output)
}

// All output goes through here, so that losing any of it gives the same exit code.
fn print(output: Str) -> u8 {
  io.write_stdout(output) catch e { return io.report(3, "kiln-lots: output was lost: {e}") }

  0
}
