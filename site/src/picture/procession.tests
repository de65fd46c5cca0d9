import ../rules/helpers { deck, grown, network_of }
import ../rules/places { d, upper_brace }

test "a party's feet keep to the roots of its trail" {
  detour = [
    grown(d(4), tip: :touching),
    grown(upper_brace(7)),
    grown(upper_brace(8), heading: :west, tip: :fused),
  ]
  crossing = Crossing.find(network_of(deck(:fused) + detour), :child) else panic("there's a way")
  path = footpath(crossing)
  highest = path.min_by(point => point.y) else panic("the path has points")
  expect (highest - layout.gap_curve(upper_brace(7)).to).length() < 15.0
  for i in 1..path.size { expect path[i].x > path[i - 1].x }
}
