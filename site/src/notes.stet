// What the page says about one root, and about a year that has passed.
import ./rules/aging { slender_wood }
import ./rules/forecast { Forecast, danger_at, strain_at }
import ./rules/lattice { Gap, ends_of, is_deck }
import ./rules/network { Network, brace_percent }
import ./rules/root { Root, rotted_through, seasons_to_fuse, thickest_wood }
import ./rules/year { Event, Year }

pub data Note { title: Text, facts: List<Text>, figures: List<Text> = [], warning: Text? = none }

fn name_of(gap: Gap) -> Str {
  if is_deck(gap) { return "Deck root" }
  ends = ends_of(gap)
  if ends.is_along(:rail) { return "Handrail" }
  if ends.has_row(:rail) { "Upper brace" } else { "Lower brace" }
}

pub fn note_on(bridge: Network, gap: Gap, ahead: Forecast) -> Note {
  root = bridge.roots[gap] else return note_on_empty(gap)
  facts = [strength_fact(bridge, gap, root), growth_fact(bridge, gap, root), bamboo_fact(root)]
  stone = if root.has_stone { ", less {root.stone_load()} for its stone" } else { "" }
  Note {
    title: "{name_of(gap)}, bears {bridge.strength(gap)} kg{stone}",
    facts: tip_facts(bridge, gap, root) + facts,
    figures: figures_on(gap, ahead),
    warning: warning_on(gap, ahead),
  }
}

fn note_on_empty(gap: Gap) -> Note {
  use = if is_deck(gap) {
    "This is the way that people will walk."
  } else if ends_of(gap).has_row(:keel) {
    "It could close a triangle, but floods reach it."
  } else {
    "It could close a triangle."
  }

  Note { title: "{name_of(gap)}, not yet grown", facts: [use] }
}

fn tip_facts(bridge: Network, gap: Gap, root: Root) -> List<Text> {
  match root.tip {
    :reaching(_) => ["It will be across within a year."]
    :touching | :twisted(_) if not bridge.has_wood_at_tip(gap) => [
      "The wood that its tip met has been cut away.",
    ]
    :touching => ["Its tip is loose, and needs a twist."]
    :twisted(held) => ["It fuses in {(seasons_to_fuse - held).with_noun("season", "seasons")}."]
    :settled | :fused => []
  }
}

fn strength_fact(bridge: Network, gap: Gap, root: Root) -> Text {
  var fact = "It has {root.wood} kg of wood"
  if root.rot > 0 {
    fact.add(", less {root.rot * 100 / rotted_through}% for rot")
  }

  braces = bridge.brace_count(gap)
  if braces > 0 {
    fact.add(", plus {braces * brace_percent}% from {braces.with_noun("triangle", "triangles")}")
  }

  fact + "."
}

fn growth_fact(bridge: Network, gap: Gap, root: Root) -> Text {
  if root.rot > 0 { return "Rot has stopped its growth." }
  if root.wood == thickest_wood { return "It's fully grown." }
  match aging.load_on(bridge, gap, year.trodden_gaps(bridge)) {
    :straining => "Its stone is too heavy, and has stopped its growth."
    :idle if root.wood >= slender_wood => "It needs a load to thicken any more."
    :idle => "It's thickening slowly."
    :stone => "Its stone is thickening it."
    :footsteps => "Footsteps are thickening it."
    :stone_and_footsteps => "Its stone and footsteps are thickening it."
  }
}

fn bamboo_fact(root: Root) -> Text {
  if root.bamboo == 0 { return "It has no bamboo." }
  "Its bamboo lasts {root.bamboo.with_noun("more season", "more seasons")}."
}

fn figures_on(gap: Gap, ahead: Forecast) -> List<Text> {
  figure_for("This monsoon", ahead.this_year, gap) + figure_for("The next", ahead.next_year, gap)
}

fn figure_for(monsoon: Str, year: Year, gap: Gap) -> List<Text> {
  strain = strain_at(year, gap) else return []
  ["{monsoon} pulls {strain.pull} kg, and it will hold {strain.hold}."]
}

fn warning_on(gap: Gap, ahead: Forecast) -> Text? {
  if ahead.mark_at(gap) == some(:amber) {
    next_years_warning(try danger_at(ahead.next_year, gap))
  } else {
    this_years_warning(try danger_at(ahead.this_year, gap))
  }
}

table next_years_warning(event: Event) -> Text {
  :snapped => "Next year's monsoon will snap it."
  :rotted  => "It will rot through next year."
  else     => "Its twist will work loose next year."
}

table this_years_warning(event: Event) -> Text {
  :snapped  => "This monsoon will snap it."
  :rotted   => "It will rot through this year."
  :withered => "It will be cut off from the trees this year, and die."
  else      => "Its twist will work loose this year."
}

fn phrase_for(event: Event, count: Int) -> Text {
  (roots, twists) = (count.with_noun("root", "roots"), count.with_noun("twist", "twists"))
  match event {
    :snapped => "{roots} snapped"
    :rotted => "{roots} rotted through"
    :withered => "{roots} withered"
    :loosened => "{twists} worked loose"
    :fused => "{twists} fused"
    :began_to_rot => "{roots} began to rot"
  }
}

// Returns none for a year in which the roots only grew.
pub fn report_of(year: Year, number: Int) -> Text? {
  phrases = Event.all
    .filter(event => year.count(event) > 0)
    .map(event => phrase_for(event, year.count(event)))
  if phrases.is_empty() { none } else { "Year {number}: {phrases.join(", ")}." }
}
