// `seedsift search`: prints matches as they're found, and then how to resume.
import cli
import io
import sockets { SignalQueue, Signals }
import unix { Stderr }
import ./answer
import ./forecast { Demand }
import ./map
import ./printer { Printer }
import ./report
import ./search { Search }
import ./terrain { Position, seed_count }
import ./wish { Wish }
import ./wording

const default_matches = 3

type MatchCount = Int where it >= 1
type TimeLimit = Duration where it > 0s, "has to be above 0s"

pub data Options {
  from: Position = 0,             // begin at this seed
  before: Position = seed_count,  // end just before this seed
  matches: MatchCount?,           // stop after N matches, and not after 3
  all: Bool,                      // don't stop for the number of matches
  time_limit: TimeLimit?,         // stop after this long, such as 90s or 2h
  distinct: Bool,                 // skip a match if an earlier one has its layout (low 32 bits)
  since: Position?,               // resume a --distinct search that first began at this seed
  brief: Bool,                    // print only the seeds, one on each line
  explain: Bool,                  // end by saying how the seeds were sifted
}
  where from <= before, "--from is above --before",
    not all or matches is none, "--all and --matches can't be used together",
    distinct or since is none, "--since needs --distinct",
    (since else from) <= from, "--since is above --from"

pub Options is cli.Cli {
  from as "--from SEED",
  before as "--before SEED",
  matches as "-n --matches N",
  time_limit as "--for TIME",
  since as "--since SEED"
}

// A signal stops the search between two steps, so its position is exact. The program then ends by
// that signal, as shells expect.
pub fn run(wishes: [Wish], options: Options) {
  received = sockets.receive_signals([:int, :term, :hup], signals => {
    // Only matches are printed, and they're the ones that the last step returned.
    claim before Printer.print(_, seeds, _) {
      every seed in seeds { answer.is_match(wishes, seed) }
    }

    claim before Printer.print(_, seeds, _) { last Search.step returned seeds }

    // No position is given until all that's behind it has been printed.
    claim before print_summary(_, _, _, _) {
      Search.step.calls.size == Printer.print.calls.size and Printer.print never failed
    }

    // The summary is of this search, and counts all of its matches.
    claim before print_summary(ended, given, printed, _) {
      given == options and printed == ended.returned.size
    }

    // It skips repeated layouts just if it was asked to, from where its range first began.
    claim before print_summary(ended, _, _, _) {
      ended.wishes == wishes and ended.from == options.from and ended.since == first_seed(options)
    }

    // It stops at its count, and no sooner unless it has a time limit, a signal or no seeds left.
    claim before print_summary(_, _, printed, _) { options.all or printed <= asked_for(options) }
    claim before print_summary(ended, _, printed, _) {
      if not options.all and printed < asked_for(options) {
        options.time_limit is not none or SignalQueue.next returned some(_) or ended.is_finished()
      }
    }

    // Only a signal can stop a search where it began, so resuming it often enough finishes it.
    claim before print_summary(ended, _, _, _) {
      ended.position() > options.from or ended.is_finished() or SignalQueue.next returned some(_)
    }

    // It only ends as if there had been no signal if it looked for one after all of its work.
    claim every SignalQueue.next(_, _) returned found { found is none or fails or result == found }
    claim if succeeds and result is none {
      after print_summary(_, _, _, _) returned _ { SignalQueue.next called }
    }

    began = Clock.monotonic()
    var search = Search(wishes, options.from, options.before, since: options.distinct_since())
    var printer = Printer(options.brief), matches = 0
    var signal: unix.SignalKind? = none
    while not search.is_finished() {
      invariant search.from == options.from and (matches == 0 or search.position() > options.from)
      invariant search.wishes == wishes and search.since == first_seed(options)
      invariant matches == search.returned.size and (options.all or matches <= asked_for(options))
      invariant signal is none and every SignalQueue.next(_, _) returned found { found is none }

      demand = options.demand(matches, Clock.monotonic() - began) else break
      if demand.time == 0s and search.position() > options.from { break }
      signal = signals.next(wait: 0s)
      if signal is not none { break }

      seeds = search.step(min(printer.appetite, demand.matches), demand)
      printer.print(seeds, wishes)
      matches += seeds.size
    }

    if matches > 0 and not options.brief { io.write_stdout("{map.legend}\n") }
    written = print_summary(search, options, matches, Clock.monotonic() - began)
    signal = signal else signals.next(wait: 0s)

    // A signal says more than the failure does, since it may have ended the reader too.
    if signal is none and written is :failed(reason) {
      fail io.Error { path: "standard error", reason }
    }

    signal
  })

  if received is some(signal) { Signals.exit_with_signal(signal) }
}

// How many matches a search without `--all` is for.
spec fn asked_for(options: Options) -> Int { options.matches else 3 }

// Where the range that was asked for begins, if the search is for distinct layouts.
spec fn first_seed(options: Options) -> Position? {
  if not options.distinct {
    none
  } else if options.since is some(since) {
    since
  } else {
    options.from
  }
}

fn Options.count(self) -> Int {
  if @all { seed_count } else { @matches else default_matches }
}

// Returns the seed from which matches use up their layouts, or none if they don't.
fn Options.distinct_since(self) -> Position? {
  if @distinct { @since else @from } else { none }
}

// Returns how much more the search may do, or none if it has all of its matches.
fn Options.demand(self, matches: Int, elapsed: Duration) -> Demand? {
  if matches == @count() { return none }
  Demand { matches: @count() - matches, time: @time_limit.map(limit => max(limit - elapsed, 0s)) }
}

// A search that's partway through its count resumes for the rest. After a full count, it fetches
// as many again.
fn Options.resumed_after(self, matches: Int) -> Options {
  is_partway = not @all and 0 < matches < @count()
  if is_partway { Options { ..self, matches: @count() - matches } } else { self }
}

fn print_summary(
  search: Search,
  options: Options,
  matches: Int,
  elapsed: Duration,
) -> Stderr.write {
  // A search that's short of its count resumes at its position, for just the missing matches.
  claim before resume_command(_, resumed, position) {
    position == search.position()
      and resumed.all == options.all
      and first_seed(resumed) == first_seed(options)
      and if not options.all and 0 <= matches < asked_for(options) {
        matches + asked_for(resumed) == asked_for(options)
      }
  }

  var text = if options.explain { report.explanation(search.walker) + "\n" } else { "" }
  searched = (search.position() - options.from).with_commas()
  seconds = elapsed.float_seconds().to_fixed(2)
  text.add("matches: {matches.with_commas()}, seeds searched: {searched}, time: {seconds}s\n")
  if search.is_finished() {
    text.add("finished at {search.position()}\n")
  } else {
    resumed = options.resumed_after(matches)
    text.add("resume with: {resume_command(search.wishes, resumed, search.position())}\n")
  }

  Stderr.write(text)
}

// Returns the command that searches with these options, from another position.
fn resume_command(wishes: [Wish], options: Options, position: Position) -> Text {
  var command = "seedsift search --from {position}"
  if options.before != seed_count { command.add(" --before {options.before}") }
  if options.matches is some(count) { command.add(" --matches {count}") }
  if options.all { command.add(" --all") }
  if options.time_limit is some(limit) { command.add(" --for {limit}") }
  if options.distinct_since() is some(since) { command.add(" --distinct --since {since}") }
  if options.brief { command.add(" --brief") }
  if options.explain { command.add(" --explain") }
  for wished in wishes { command.add(" '{wording.write(wished)}'") }
  command
}
