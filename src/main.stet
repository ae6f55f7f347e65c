// Reads the command line, and prints the report that it asks for.
import cli
import io
import ./plot { Frequency, Harvest, Plants, Plot, Pollination }
import ./report

// Works out the chance that regrowing a seed collection loses a rare gene variant.
type Command =
  | compare(Compare)  // compare pooling the harvest with keeping one seed per plant
  | counts(Counts)    // print the exact chance of every gene count

Command is cli.Cli

data Compare {
  frequency: Frequency,      // of the variant in stored seed, as in 0.05, 5% or 1/20
  pollination: Pollination,  // self or cross
  plants: Plants,            // in each planting
  regrowings: Size = 5,      // how many times the seed is regrown
}

Compare is cli.Cli { pollination as "--pollination KIND" }

data Counts {
  frequency: Frequency,          // of the variant in stored seed, as in 0.05, 5% or 1/20
  pollination: Pollination,      // self or cross
  plants: Plants,                // in each planting
  regrowings: Size = 5,          // how many times the seed is regrown
  harvest: Harvest = :one_seed,  // how seed is kept for the next planting
}

Counts is cli.Cli { pollination as "--pollination KIND", harvest as "--harvest" }

const output_lost: u8 = 3

fn print(text: Str) -> u8 {
  io.with_stdout(add => add(text)) catch e {
    return io.report(output_lost, "regrow: the output is incomplete: {e}")
  }

  0
}

fn main() -> u8 {
  command = cli.read<Command>("regrow") catch e { return cli.report(e) }
  match command {
    :compare(Compare { frequency, pollination, plants, regrowings }) => print(
      report.comparison(Plot { frequency, pollination, harvest: :pooled, plants }, regrowings)
    )
    :counts(Counts { frequency, pollination, plants, regrowings, harvest }) =>
      print(report.counts(Plot { frequency, pollination, harvest, plants }, regrowings))
  }
}
