// Helpers for the tests that run the real main on a simulated machine. This folder has a file for
// each command, and one each for reading a list and for least plants. The tests of the command line
// itself are in ../main.tests.
import server/scenarios { CommandResult, run_command, write_file }
import ../ancestors
import ../main
import ../percent
import ../plot { Frequency, Harvest, Plot }

pub fn with_tool(scene: fn()) { scenarios.run(main.main, autostart: false, scene) }

// Saves the list as list.csv, and runs `plan` or `schedule` on it.
pub fn run_on_list(command: Str, list: Str, options: Str) -> CommandResult {
  write_file("list.csv", list)
  run_command("{command} list.csv {options}")
}

// It exited with 2, printed no answer, and gave a message that has all of these phrases.
pub fn is_refusal(outcome: CommandResult, phrases: [Text]) -> Bool {
  outcome.exit_code == 2
    and outcome.stdout == ""
    and phrases.all(phrase => outcome.stderr.contains(phrase))
}

// The words on each line that starts with `first`.
pub fn rows_of(report: Str, first: Str) -> List<List<Text>> {
  report.lines().map(line => line.words().map(word => "{word}")).filter(row => row.first() == first)
}

// The proofs stop before printing, so tests follow this large plot's numbers all the way out.
pub const millet = Plot {
  frequency: Frequency { parts: 1, whole: 50 },
  pollination: :crossing,
  harvest: :pooled,
  plants: 105,
}

// The chance of loss that tracing ancestors gives, as a report would show it.
pub fn traced(plot: Plot, harvest: Harvest, regrowings: Size) -> Text {
  percent.text(ancestors.risk_of(Plot { ..plot, harvest }, regrowings))
}

// A list that both `plan` and `schedule` take.
pub const dated_list = """
  name,frequency,pollination,regrow_by
  Lentil,20%,self,2029
  Barley,5%,self,2029
  Bean,10%,self,2027
  Oat,5%,self,2029
  Pea,10%,self,2040
  Teff,20%,self,2019
  """
