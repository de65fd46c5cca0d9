// The people of the village, which is an imagined one.
import ./rules/crossing { Party }

pub table title_of(party: Party) -> Str {
  :child   => "A child"
  :basket  => "A full basket"
  :harvest => "The orange harvest"
  :wedding => "A wedding party"
  :village => "The whole village"
}

pub table photo_title_of(party: Party) -> Str {
  :child   => "The first child"
  :basket  => "The first basket"
  :harvest => "The first harvest"
  :wedding => "The first wedding"
  :village => "The bridge we grew"
}

pub table memory_of(party: Party) -> Str {
  :child   => "Wanda was told to go slowly. She was over before anyone could say it twice."
  :basket  => "Bay leaves and betel, home by noon. The way round by the ford took until dark."
  :harvest => "Every orange got to market this winter, but for the one that the river took."
  :wedding => "The piper stopped halfway, to listen for a creak. There wasn't one."
  :village => "Everyone came, and nobody looked down. It will be stronger still next year."
}

pub const years_a_generation = 12

// The bridge is handed down from mother to daughter, as land is among the Khasi.
const keepers: List<Text> = ["Iba", "Daphi", "Larisa", "Rida", "Mebari", "Phida"]

// The first keeper's is generation 1.
pub fn generation_in(year: Int) -> Int { (year - 1) / years_a_generation + 1 }

pub fn keeper_in(year: Int) -> Text { keepers[(generation_in(year) - 1) % keepers.size] }

// Returns none unless a new keeper takes over at the end of this year.
pub fn handover_after(year: Int) -> Text? {
  if generation_in(year + 1) == generation_in(year) { return none }
  "{keeper_in(year)} hands the bridge down to her daughter {keeper_in(year + 1)}."
}

expect [1, 12, 13, 25, 73].map(year => keeper_in(year)) == ["Iba", "Iba", "Daphi", "Larisa", "Iba"]
