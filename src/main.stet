// Reads the command line, and prints the report that it asks for.
import cli
import io
import system
import ./collection { Listing, Space, Target }
import ./needs { Finder }
import ./plan { LeastPlants }
import ./plot { Frequency, Harvest, Plot, Pollination }
import ./report { Answer }
import ./schedule
import ./scheme { Scheme }
import ./sheet
import ./year { Year }

// Works out the chance that regrowing a seed collection loses a rare gene variant.
type Command =
  | plan(file: cli.File, Field)  // share a field among the collections in a CSV file
  | schedule(file: cli.File, Field, Start)  // spread the regrowing over several years
  | compare(Planting)  // compare pooling the harvest with keeping one seed per plant
  | counts(Planting, Keeping)  // print the exact chance of every gene count

Command is cli.Cli

const usual_regrowings = 5

type AskedPlants = Int where 1 <= it <= report.max_asked_plants

data Planting {
  frequency: Frequency,                 // of the variant in stored seed, as in 0.05, 5% or 1/20
  pollination: Pollination,             // self or cross
  plants: AskedPlants,                  // in each planting
  regrowings: Size = usual_regrowings,  // how many times the seed is regrown
}

Planting is cli.Cli {
  frequency as "--frequency SHARE", pollination as "--pollination KIND"
}

data Keeping {
  harvest: Harvest = :one_seed,  // how seed is kept for the next planting
}

Keeping is cli.Cli { harvest as "--harvest" }

data Field {
  space: Space,  // in the field, counted in plants unless FILE has a plant_space column
  target: Target = Target { chance: 50_000 },  // the highest chance of loss, where FILE gives none
  regrowings: Size = usual_regrowings,  // how many times the seed is regrown
  harvest: Harvest = :one_seed,  // how seed is kept for the next planting
  least_plants: LeastPlants = 0,  // for every collection, even if fewer would meet its target
}

Field is cli.Cli {
  space as "--space AMOUNT", target as "--target CHANCE", harvest as "--harvest"
}

data Start {
  from: Year,  // the first year in which the field is free
}

Start is cli.Cli { from as "--from YEAR" }

const succeeded: u8 = 0
const target_missed: u8 = 1
const bad_input: u8 = 2
const output_lost: u8 = 3

fn print(text: Str, exit_code: u8 = succeeded) -> u8 {
  io.with_stdout(add => add(text)) catch e {
    return io.report(output_lost, "regrow: the output is incomplete: {e}")
  }

  exit_code
}

fn warn_of_ignored<T>(file: cli.File, listing: Listing<T>) {
  if listing.ignored_columns.is_empty() { return }

  columns = if listing.ignored_columns.size == 1 { "column" } else { "columns" }
  ignored = system.unquoted_line("the {columns} {sheet.quoted(listing.ignored_columns)}")
  read = system.unquoted_line(sheet.names_in_words(listing.read_columns))
  Log.line("regrow: {file}: ignored {ignored}. Only {read} are read.")
}

fn refuse(file: cli.File, reason: Str) -> u8 {
  io.report(bad_input, "regrow: {file}: {system.unquoted_line(reason)}")
}

// Reads the list in `file`, and prints its answer.
fn answer_list<T, E: Shown>(
  file: cli.File,
  read: fn(Str) -> Listing<T> fails E,
  work_out: fn([T]) -> Answer fails E,
) -> u8 {
  text = io.read_text(file.path()) catch e { return io.report(bad_input, "regrow: {e}") }
  listing = read(text) catch e { return refuse(file, "{e}") }
  answer = work_out(listing.entries) catch e { return refuse(file, "{e}") }
  exit_code = print(answer.text, if answer.meets_targets { succeeded } else { target_missed })

  // This comes last, so that a long plan doesn't scroll it out of sight.
  warn_of_ignored(file, listing)
  exit_code
}

fn Field.scheme(self) -> Scheme { Scheme { harvest: @harvest, regrowings: @regrowings } }

fn main() -> u8 {
  command = cli.read<Command>("regrow") catch e { return cli.report(e) }
  match command {
    :plan(file, field) => answer_list(
      file,
      text => collection.read_list(text, field.target),
      collections => report.field_plan(
        plan.share(collections, field.space, Finder(field.scheme()), field.least_plants)
      ),
    )
    :schedule(file, field, Start { from }) => answer_list(
      file,
      text => collection.read_stocks(text, field.target),
      stocks => report.field_schedule(
        schedule.spread(stocks, field.space, field.scheme(), from, field.least_plants)
      ),
    )
    :compare(Planting { frequency, pollination, plants, regrowings }) =>
      print(report.comparison(frequency, pollination, plants, regrowings))
    :counts(Planting { frequency, pollination, plants, regrowings }, Keeping { harvest }) =>
      print(report.counts(Plot { frequency, pollination, harvest, plants }, regrowings))
  }
}
