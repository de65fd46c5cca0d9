import ./crossing
import ./games

// A save is a replay, so a change to the rules, the weather or the gaps' numbers would give players
// another bridge than the one that they left. The figures are the first release's.
test "an old save still grows the same bridge" {
  expect games.finished_game().game().album.map(photo => figures_of(photo))
    == [(6, 25, 487), (10, 77, 1150), (16, 173, 2164), (21, 460, 2975), (26, 630, 3759)]
}

// The photo's year, what its bridge bears, and all the wood in it.
fn figures_of(photo: game.Photo) -> (Int, Int, Int) {
  bridge = photo.crossing.bridge
  (photo.year, crossing.judge(bridge)?.load else 0, bridge.roots.sum(root => root?.wood else 0))
}
