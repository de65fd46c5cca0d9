import ../rules/helpers { deck, grown, network_of }

test "a party's feet keep to the roots of its trail" {
  detour = [grown(12, 13, tip: :touching), grown(12, 4), grown(13, 4, tip: :fused)]
  crossing = Crossing.find(network_of(deck(:fused) + detour), :child) else panic("there's a way")
  path = footpath(crossing)
  highest = path.min_by(point => point.y) else panic("the path has points")
  expect (highest - layout.spot_point(4)).length() < 15.0
  for i in 1..path.size { expect path[i].x > path[i - 1].x }
}
