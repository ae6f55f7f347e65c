// Reads the command line, and prints the report that it asks for.
import cli
import io
import system
import ./collection { Space, Target }
import ./plan
import ./plot { Frequency, Harvest, Plot, Pollination }
import ./report
import ./scheme { Scheme }
import ./sheet

// Works out the chance that regrowing a seed collection loses a rare gene variant.
type Command =
  | plan(file: cli.File, Field)  // share a field among the collections in a CSV file
  | compare(Compare)             // compare pooling the harvest with keeping one seed per plant
  | counts(Counts)               // print the exact chance of every gene count

Command is cli.Cli

const usual_regrowings = 5

type AskedPlants = Int where 1 <= it <= report.max_asked_plants

data Compare {
  frequency: Frequency,                 // of the variant in stored seed, as in 0.05, 5% or 1/20
  pollination: Pollination,             // self or cross
  plants: AskedPlants,                  // in each planting
  regrowings: Size = usual_regrowings,  // how many times the seed is regrown
}

Compare is cli.Cli {
  frequency as "--frequency SHARE", pollination as "--pollination KIND"
}

data Counts {
  frequency: Frequency,                 // of the variant in stored seed, as in 0.05, 5% or 1/20
  pollination: Pollination,             // self or cross
  plants: AskedPlants,                  // in each planting
  regrowings: Size = usual_regrowings,  // how many times the seed is regrown
  harvest: Harvest = :one_seed,         // how seed is kept for the next planting
}

Counts is cli.Cli {
  frequency as "--frequency SHARE", pollination as "--pollination KIND", harvest as "--harvest"
}

data Field {
  space: Space,  // in the field, counted in plants unless FILE has a plant_space column
  target: Target = Target { chance: 50_000 },  // the highest chance of loss, where FILE gives none
  regrowings: Size = usual_regrowings,  // how many times the seed is regrown
  harvest: Harvest = :one_seed,  // how seed is kept for the next planting
}

Field is cli.Cli {
  space as "--space AMOUNT", target as "--target CHANCE", harvest as "--harvest"
}

const succeeded: u8 = 0
const target_missed: u8 = 1
const bad_input: u8 = 2
const output_lost: u8 = 3

fn print(text: Str, exit_code: u8 = succeeded) -> u8 {
  io.with_stdout(add => add(text)) catch e {
    return io.report(output_lost, "regrow: the output is incomplete: {e}")
  }

  exit_code
}

fn warn_of_ignored(file: cli.File, headings: [Text]) {
  if headings.is_empty() { return }
  columns = if headings.size == 1 { "column" } else { "columns" }
  listed = system.unquoted_line("the {columns} {sheet.quoted(headings)}")
  known: LogLine = "name, frequency, pollination, target and plant_space"
  Log.line("regrow: {file}: ignored {listed}. Only {known} are read.")
}

fn run_plan(file: cli.File, field: Field) -> u8 {
  text = io.read_text(file.path()) catch e { return io.report(bad_input, "regrow: {e}") }
  listing = collection.read_list(text, field.target) catch e {
    return io.report(bad_input, "regrow: {file}: {system.unquoted_line("{e}")}")
  }

  scheme = Scheme { harvest: field.harvest, regrowings: field.regrowings }
  shared = plan.share(listing.collections, field.space, scheme)
  exit_code = print(
    report.field_plan(shared),
    if shared.misses().is_empty() { succeeded } else { target_missed },
  )

  // This comes last, so that a long plan doesn't scroll it out of sight.
  warn_of_ignored(file, listing.ignored_headings)
  exit_code
}

fn main() -> u8 {
  command = cli.read<Command>("regrow") catch e { return cli.report(e) }
  match command {
    :plan(file, field) => run_plan(file, field)
    :compare(Compare { frequency, pollination, plants, regrowings }) => print(
      report.comparison(Plot { frequency, pollination, harvest: :pooled, plants }, regrowings)
    )
    :counts(Counts { frequency, pollination, plants, regrowings, harvest }) =>
      print(report.counts(Plot { frequency, pollination, harvest, plants }, regrowings))
  }
}
