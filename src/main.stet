// The command line of seedsift.
import cli
import io
import system
import ./contradiction { Contradiction }
import ./map
import ./report
import ./search_command
import ./terrain { Seed }
import ./wish { Wish }
import ./wording
import ./world

// Searches an invented game's world seeds for wished-for landmarks.
//
// A wish is one argument, such as 'a ruin with 2 other ruins within 8 and a spring within 12', or
// 'the start on meadow with no lair within 40'.
type Command =
  | search(wishes: WishTexts, search_command.Options)  // find seeds that meet all of the wishes
  | show(seed: Seed, wishes: List<Text>)  // print a seed's world, or where it meets some wishes

type WishTexts = List<Text> where it.size > 0

Command is cli.Cli

type BadWish { number: Int, mistake: wording.Mistake }

fn parse_wishes(texts: [Text]) -> List<Wish> {
  var wishes = List<Wish>()
  for index, text in texts {
    wishes.push(wording.parse(text) catch mistake { fail BadWish { number: index + 1, mistake } })
  }

  wishes
}

fn search(wishes: [Wish], options: search_command.Options) {
  // A contradiction is refused before any searching, and nothing else is refused as one.
  claim (fails Contradiction(_)) == contradiction.are_contradictory(wishes)
  claim if fails Contradiction(_) { search_command.run never called }

  // Wishes that some world meets are never refused.
  claim every seed: Seed {
    if every wished in wishes { wish.is_met(wished, world.generate(seed)) } {
      never fails Contradiction(_)
    }
  } by {
    if contradiction.are_contradictory(wishes) {
      contradiction.no_world_meets_a_contradiction(wishes, seed)
    }
  }

  if contradiction.find(wishes) is some(found) { fail found }
  search_command.run(wishes, options)
}

fn show(seed: Seed, wishes: [Wish]) -> u8 {
  generated = world.generate(seed)
  var text = ""
  if wishes.is_empty() {
    text = report.whole_world(generated)
  } else {
    _ = report.add_wishes(edit text, generated, wishes)
  }

  io.write_stdout("{text}{map.legend}\n")
  if wish.meets_all(generated, wishes) { 0 } else { 1 }
}

fn run(command: Command) -> u8 {
  match command {
    :search(wishes, options) => {
      search(parse_wishes(wishes), options)
      0
    }
    :show(seed, wishes) => show(seed, parse_wishes(wishes))
  }
}

fn main() -> u8 {
  command = cli.read<Command>("seedsift") catch e { return cli.report(e) }
  run(command) catch failure {
    match failure {
      BadWish(bad) => {
        io.report(2, "seedsift: wish {bad.number}: {system.unquoted_line(bad.mistake.describe())}")
      }
      Contradiction(found) => io.report(2, "seedsift: {system.unquoted_line(found.describe())}")
      // The reader has all that it wants, as with `| head`.
      io.Error { reason: :closed, .. } => 141
      io.Error(reason) => io.report(3, "seedsift: output was lost: {reason}")
    }
  }
}
