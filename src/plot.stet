// What a curator says about one collection's regrowing.
import ./percent { Share }

// The variant's share of the gene copies in stored seed. It's neither absent nor universal.
pub data Frequency { parts: Int, whole: Int } where 0 < parts < whole

pub Frequency is Shown, FromText {
  misfit = "must be above 0 and below 1, and written as in 0.05, 5% or 1/20"

  fn text(self) -> Text {
    millionths = Share { parts: @parts, whole: @whole }.millionths() else return "{@parts}/{@whole}"
    percent.short_text(millionths)
  }

  fn read(written: Str) -> Frequency? {
    Share { parts, whole } = try percent.read_share(written)
    if 0 < parts < whole { Frequency { parts, whole } } else { none }
  }
}

// A *gene* here is a copy that's passed on independently of the others. A plant that pollinates
// itself is a pure line, whose two copies are alike and so count as one.
pub table Pollination | genes_per_plant: Int | word: Str {
  selfing             | 1                    | "self"
  crossing            | 2                    | "cross"
}

pub Pollination is Shown, FromText {
  misfit = "must be self or cross"

  fn text(self) -> Text { @word }

  fn read(written: Str) -> Pollination? {
    Pollination.all.first_where(pollination => written.equals_no_case_ascii(pollination.word))
  }
}

// How the seeds for the next planting are chosen.
pub table Harvest | phrase: Str {
  pooled          | "a pooled harvest"
  one_seed        | "one seed per plant"
}

// This limit only keeps the number of genes within a Size.
pub const max_plants = 1 << 40

pub type Plants = Int where 1 <= it <= max_plants

// A collection that's regrown with the same number of plants each time.
pub data Plot { frequency: Frequency, pollination: Pollination, harvest: Harvest, plants: Plants }

pub fn Plot.genes(self) -> Size { @plants * @pollination.genes_per_plant }

// A pure line's one seed is just like its parent, so regrowing such a plot changes nothing.
pub fn Plot.never_changes(self) -> Bool { @harvest is :one_seed and @pollination is :selfing }
