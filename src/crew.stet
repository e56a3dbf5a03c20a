// Shares numbered pieces of work out among the cores. Each core's scratch space is made once and
// then passed on, since clearing a new one for each piece would take a good part of the time.
import parallel

pub type Crew<Tools> { pub readonly size: Int, idle: List<Tools> } where size >= 1

type Agenda<Tools, Result> { idle: List<Tools>, next: Int, results: List<Result?> }
type Job<Tools> { number: Int, tools: Tools? }
type Done<Tools, Result> { number: Int, tools: Tools, result: Result }

pub fn Crew.new<Tools>(size: Int, take idle: List<Tools> = []) -> Crew<Tools> {
  require size >= 1

  Crew { size, idle }
}

// Returns what `work` gives for each of 0..count, in order.
pub fn Crew.map<Tools: Owned, Result: Owned>(
  edit self,
  count: Size,
  make: pure fn() -> Tools,
  work: pure fn(edit Tools, Int) -> Result,
) -> List<Result> {
  var agenda = Agenda {
    idle: @idle.take(),
    next: 0,
    results: List.filled_by<Result?>(count, _ => none),
  }

  agenda = parallel.work_through(
    agenda,
    at_once: min(@size, max(count, 1)),
    next: (edit left) => {
      if left.next == count { return none }
      left.next += 1
      Job { number: left.next - 1, tools: left.idle.pop() }
    },
    run: (take job) => {
      var tools = (take job.tools) else make()
      result = work(edit tools, job.number)
      Done { number: job.number, tools, result }
    },
    finish: (edit left, take done) => {
      left.idle.push(take done.tools)
      left.results[done.number] = take done.result
    },
  )

  @idle = take agenda.idle
  var results = List<Result>()
  for result in take agenda.results { results.push(result else panic("every piece was done")) }
  results
}
