// The command line, the files and the exit codes. No other module uses a port.
import cli
import io
import ./district { District }
import ./outcome
import ./report
import ./sheet

const exit_shortfall: u8 = 1
const exit_bad_input: u8 = 2
const exit_output_lost: u8 = 3

// An empty seed is most likely a shell variable that wasn't set.
type Seed = Text where not it.is_blank(), "can't be blank"

// Matches children to schools by deferred acceptance.
// FOLDER holds schools.csv, choices.csv and priorities.csv.
data Options {
  folder: cli.File,
  seed: Seed,  // the text that the lottery is drawn from
}

Options is cli.Cli { folder as "FOLDER", seed as "--seed SEED" }

fn load(folder: Path) -> District {
  district.read(
    io.read_text("{folder}/{district.schools_file}"),
    io.read_text("{folder}/{district.choices_file}"),
    io.read_text("{folder}/{district.priorities_file}"),
  )
}

fn main() -> u8 {
  options = cli.read<Options>("place-matcher", reject_repeats: true) catch e {
    return cli.report(e)
  }

  data = load(options.folder.path()) catch e {
    match e {
      io.Error(reason) => io.print_error("place-matcher: {reason}")
      sheet.BadInput(bad) => for problem in bad.problems {
        io.print_error("{problem.file}:{problem.line}: {problem.message}")
      }
    }

    return exit_bad_input
  }

  decided = outcome.decide(data, options.seed) catch e {
    io.print_error(report.refusal(data.schools, e.shortfalls))
    return exit_shortfall
  }

  io.write_stdout(report.places(decided)) catch e {
    return io.report(exit_output_lost, "place-matcher: the output is incomplete: {e}")
  }

  io.print_error(report.summary(decided))
  0
}
