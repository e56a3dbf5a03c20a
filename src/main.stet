// The command line of seedsift.
import cli
import ./map
import ./terrain { Seed }
import ./world

// Searches an invented game's world seeds for wished-for landmarks.
type Command =
  | show(seed: Seed)  // print a seed's world

Command is cli.Cli

fn show(seed: Seed) -> u8 {
  generated = world.generate(seed)
  Console.print("seed {seed}")
  for landmark in generated.landmarks { Console.print("  {landmark.describe()}") }
  Console.print(map.draw(generated, []))
  Console.print(map.legend)
  0
}

fn main() -> u8 {
  command = cli.read<Command>("seedsift") catch e { return cli.report(e) }
  match command {
    :show(seed) => show(seed)
  }
}
