// The text that's printed about a world.
import ./map
import ./wish { Wish, steps_between }
import ./wording
import ./world { Landmark, World }

// Lists every landmark, above a map of the whole world.
pub fn whole_world(world: World) -> Text {
  var text = "seed {world.seed}\n"
  for landmark in world.landmarks { text.add("  {landmark.describe()}\n") }
  text + map.draw(world, []) + "\n"
}

// Says where the world meets each wish, or that it doesn't, above a map of those places.
pub fn wishes_in(world: World, wishes: [Wish]) -> Text {
  var text = "seed {world.seed}\n", marked = List<Landmark>()
  for wish in wishes {
    seen = wish.sighting(world) else {
      text.add("  not met: {wording.write(wish)}\n")
      continue
    }

    text.add("  {seen.anchor.describe()}\n")
    for other in seen.company {
      steps = steps_between(seen.anchor.tile, other.tile)
      text.add("    {other.describe()}, {steps.with_noun("step", "steps")} away\n")
    }

    marked.push(seen.anchor)
    marked.extend(seen.company)
  }

  text + map.draw(world, marked) + "\n"
}
