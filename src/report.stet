// The text that's printed about a world, or about a search.
import ./map
import ./plan { Trial }
import ./sequence
import ./sweeper { Tally }
import ./walker { Walker }
import ./wish { Wish, is_met, steps_between }
import ./wording
import ./world { Landmark, World }

// Lists every landmark, above a map of the whole world.
pub fn whole_world(world: World) -> Text {
  var text = "seed {world.seed}\n"
  for landmark in world.landmarks { text.add("  {landmark.describe()}\n") }
  map.draw(edit text, world, [])
  text + "\n"
}

// Says where the world meets each wish, or that it doesn't, above a map of those places. Returns
// whether it meets them all.
pub fn add_wishes(edit text: Text, world: World, wishes: [Wish]) -> Bool {
  claim result == every wished in wishes { is_met(wished, world) }

  var marked = List<Landmark>(), meets_all = true
  text.add("seed {world.seed}\n")
  for wish in wishes {
    seen = wish.sighting(world) else {
      text.add("  not met: {wording.write(wish)}\n")
      meets_all = false
      continue
    }

    text.add("  {seen.anchor.describe()}\n")
    for other in seen.company {
      steps = steps_between(seen.anchor.tile, other.tile)
      text.add("    {other.describe()}, {steps} {if steps == 1 { "step" } else { "steps" }} away")
      if wish.walk_length(world.seed, seen.anchor, other) is some(length) {
        text.add(", {length} on foot")
      }

      text.add("\n")
    }

    marked.push(seen.anchor)
    marked.extend(seen.company)
  }

  map.draw(edit text, world, marked)
  text.add("\n")
  meets_all
}

// Says how much the low bits rejected, and how the checks were last measured and ordered.
pub fn explanation(walker: Walker) -> Text {
  sifter = walker.sifter
  tally = sifter.tally else Tally { prefixes: 1, survivors: Int(sifter.is_possible()) }
  depth = if sifter.tally is none { 0 } else { sequence.max_depth }
  var text = "low bits: {depth}, prefixes surviving: {tally.survivors.with_commas()} of {tally.prefixes.with_commas()}\n"
  text.add("seeds checked: {sifter.checked.with_commas()}")
  for check in sifter.checks() {
    add_trial(edit text, check.wish_number, check.name, check.trial)
  }

  for check in walker.walks.checks {
    add_trial(edit text, check.wish_number, "walks on foot", check.trial)
  }

  text
}

fn add_trial(edit text: Text, wish_number: Int, name: Str, trial: Trial) {
  if trial.tried == 0 { return }
  tried = F64(trial.tried)
  nanos = (F64(trial.time.micros()) * 1000.0 / tried).to_fixed(1)
  percent = (F64(trial.rejected) * 100.0 / tried).to_fixed(1)
  text.add("\n  wish {wish_number}, {name}: {nanos} ns a seed, rejects {percent}%")
}
