import ./helpers { Recipe }
import ./production { Production }

test "at any second, everyone has a spot of their own inside the drawing" (
  recipe: Recipe,
  second: u8,
) {
  show = recipe.show()
  scene = at(show, Production.of(show).plot(), second)
  spots = scene.performers.map(it => it.at)
  expect Set.of(spots).size == spots.size
  for spot in spots + scene.dressers.map(it => it.at) + scene.packs.map(it => it.at) {
    expect 0 < spot.x < width and 0 < spot.y <= crossover_y(show)
  }
}
