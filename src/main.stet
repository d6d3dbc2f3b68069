// The command line, the files and the exit codes. No other module uses a port.
import cli
import io
import ./district { District }
import ./letter
import ./outcome { Outcome, Placement }
import ./report
import ./round { Round }
import ./sheet
import ./twins { Families }

const exit_shortfall: u8 = 1
const exit_bad_input: u8 = 2
const exit_output_lost: u8 = 3

// A blank seed is most likely a shell variable that wasn't set. One with a stray carriage return,
// an invisible character or a byte that isn't UTF-8 would draw a lottery that nobody could repeat
// from the published seed.
type Seed = Text
  where sheet.first_invisible(it) is none, "can't have an invisible character",
    not it.is_blank() and sheet.is_printable(it), "has to be one line of UTF-8 text"

// Matches children to schools by deferred acceptance.
// FOLDER holds schools.csv, choices.csv and priorities.csv, and only with --after, withdrawn.csv.
// It may also hold twins.csv, to give twins consecutive lottery numbers.
type Command =
  | match(folder: cli.File, Options)  // print each child's school, as CSV
  // explain results to some or all families
  | explain(folder: cli.File, child: List<Text>, Options)
  | waitlist(folder: cli.File, Options)  // print each school's waiting list, as CSV

data Options {
  seed: Seed,        // the text that the lottery is drawn from
  after: cli.File?,  // for a later round, the table that the last round's match printed
}

Command is cli.Cli
Options is cli.Cli { seed as "--seed SEED", after as "--after FILE" }

data Refused { exit_code: u8, message: Text }
data NeedsAfter {}

// The lottery is drawn once, from the seed exactly as it was given, and for the district just as it
// was read.
claim before outcome.decide(data, seed) {
  not outcome.decide called
    and (any cli.read<Command>(_, _, _, _, _) returned command { seed == seed_of(command) })
    and ((any round.first(_, _) returned made { data == made })
      or any round.later(_, _, _, _, _) returned made { data == made })
}

claim before round.first(data, _) {
  any district.read(_, _, _) returned reading { data == reading.district }
}

claim before round.later(data, _, _, _, _) {
  any district.read(_, _, _) returned reading { data == reading.district }
}

// No match ignores withdrawn.csv: either the folder has none, or the round was made from its text.
claim before outcome.decide(data, _) {
  any cli.read<Command>(_, _, _, _, _) returned command {
    heeds(withdrawn_path(folder_of(command).path()), data)
  }
}

// Nothing is printed without a match, and the tables and the letters are made from what was
// decided. That it's their text which is printed is only tested.
claim before io.write_stdout(_) { outcome.decide returned _ }

claim before report.places(shown) {
  any outcome.decide(_, _) returned decided { shown == decided }
}

claim before report.waiting_lists(shown) {
  any outcome.decide(_, _) returned decided { shown == decided }
}

claim before letter.write(shown, _, placement) {
  any outcome.decide(_, _) returned decided {
    shown == decided and decided.placements.has(placement)
  }
}

claim never uses Stdout except [io.write_stdout, cli.read, cli.report]

spec fn seed_of(command: Command) -> Text {
  match command {
    :match(_, options) | :explain(_, _, options) | :waitlist(_, options) => options.seed
  }
}

spec fn folder_of(command: Command) -> cli.File {
  match command {
    :match(folder, _) | :explain(folder, _, _) | :waitlist(folder, _) => folder
  }
}

spec fn heeds(withdrawn: Path, data: Round) -> Bool {
  io.exists(withdrawn) returned false or any io.read_text(path, _) returned text {
    path == withdrawn
      and any round.later(_, given, _, _, _) returned made { given == text and made == data }
  }
}

fn withdrawn_path(folder: Path) -> Path { "{folder}/{round.withdrawn_file}" }

fn load(folder: Path, after: cli.File?) -> Round {
  data = district.read(
    io.read_text("{folder}/{district.schools_file}"),
    io.read_text("{folder}/{district.choices_file}"),
    io.read_text("{folder}/{district.priorities_file}"),
  ).district

  families = load_twins(folder, data)
  table = after else {
    if io.exists(withdrawn_path(folder)) { fail NeedsAfter {} }
    return round.first(data, families)
  }

  withdrawn_text = io.read_text(withdrawn_path(folder))
  round.later(data, withdrawn_text, "{table}", io.read_text(table.path()), families)
}

// Reading a link to nothing fails with :missing too, so that failure can't stand for "no twins".
fn load_twins(folder: Path, data: District) -> Families {
  path: Path = "{folder}/{twins.file}"
  if io.exists(path) { twins.read(data, io.read_text(path)) } else { Families() }
}

fn match_folder(folder: Path, options: Options) -> Outcome {
  data = load(folder, options.after) catch e {
    message = match e {
      io.Error(reason) => "place-matcher: {reason}"
      sheet.BadInput(bad) => report.problems(bad.problems)
      NeedsAfter(_) =>
        "place-matcher: the folder has {round.withdrawn_file}, which is for a later round: "
          + "give --after FILE, with the last round's table"
    }

    fail Refused { exit_code: exit_bad_input, message }
  }

  outcome.decide(data, options.seed) catch e {
    fail Refused { exit_code: exit_shortfall, message: report.refusal(data, e.shortfalls) }
  }
}

// Prints the letters for these children, or for all of them if none is named.
fn explain(decided: Outcome, ids: [Text]) {
  named: List<Placement> = ids.map(id => {
    decided.find(id) else fail Refused {
      exit_code: exit_bad_input,
      message: "place-matcher: {district.unknown_child_message(id)}",
    }
  })

  placements = if ids.is_empty() { decided.placements[..] } else { named[..] }
  grounds = letter.grounds_for(decided)
  for at, placement in placements {
    print((if at > 0 { "\n---\n\n" } else { "" }) + letter.write(decided, grounds, placement))
  }
}

fn print(text: Str) {
  io.write_stdout(text) catch e {
    message = "place-matcher: the output is incomplete: {e}"
    fail Refused { exit_code: exit_output_lost, message }
  }
}

fn run(command: Command) {
  match command {
    :match(folder, options) => {
      decided = match_folder(folder.path(), options)
      print(report.places(decided))
      io.print_error(report.summary(decided))
    }
    :explain(folder, ids, options) => explain(match_folder(folder.path(), options), ids)
    :waitlist(folder, options) => print(report.waiting_lists(match_folder(folder.path(), options)))
  }
}

fn main() -> u8 {
  command = cli.read<Command>("place-matcher", reject_repeats: true) catch e {
    return cli.report(e)
  }

  run(command) catch refused {
    io.print_error(refused.message)
    return refused.exit_code
  }

  0
}
