// The people of the village, which is an imagined one.
import ./rules/crossing { Party }

pub table title_of(party: Party) -> Str {
  :child   => "A child"
  :basket  => "A full basket"
  :harvest => "The orange harvest"
  :wedding => "A wedding party"
  :village => "The whole village"
}
