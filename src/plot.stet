// What a curator says about one collection's regrowing.

// The variant's share of the gene copies in stored seed. It's neither absent nor universal.
pub data Frequency { parts: Int, whole: Int } where 0 < parts < whole

// A *gene* here is a copy that's passed on independently of the others. A plant that pollinates
// itself is a pure line, whose two copies are alike and so count as one.
pub table Pollination | genes_per_plant: Int | word: Str {
  selfing             | 1                    | "self"
  crossing            | 2                    | "cross"
}

// How the seeds for the next planting are chosen.
pub type Harvest =
  | pooled    // at random from all the plants' seed, mixed
  | one_seed  // one from each plant

// This limit only keeps the number of genes within a Size.
pub type Plants = Int where 1 <= it <= 1 << 40

// A collection that's regrown with the same number of plants each time.
pub data Plot { frequency: Frequency, pollination: Pollination, harvest: Harvest, plants: Plants }

pub fn Plot.genes(self) -> Size { @plants * @pollination.genes_per_plant }
