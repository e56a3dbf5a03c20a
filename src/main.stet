// The command line of seedsift.
import cli
import ./terrain { Seed }
import ./world

// Searches an invented game's world seeds for wished-for landmarks.
type Command =
  | show(seed: Seed)  // print a seed's world

Command is cli.Cli

fn show(seed: Seed) -> u8 {
  for landmark in world.generate(seed).landmarks { Console.print(landmark.describe()) }
  0
}

fn main() -> u8 {
  command = cli.read<Command>("seedsift") catch e { return cli.report(e) }
  match command {
    :show(seed) => show(seed)
  }
}
