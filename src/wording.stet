// Reads wishes from words, and writes them back.
//
//   wish   = ["a" | "the"] thing ["with" clause {"and" clause}]
//   clause = ("a" | "the" | "no" | COUNT) ["other"] thing "within" STEPS ["on foot" [avoid]]
//   avoid  = "avoiding" GROUND {"or" GROUND}
//   thing  = KIND ["on" GROUND]
//
// A name may be singular or plural, a comma may stand for "and", and case doesn't matter.
import ./terrain { Terrain }
import ./walk { Barriers }
import ./wish { Amount, Clause, Count, Steps, Thing, Wish }
import ./world { Kind }

// `found` is none at the end of the wish.
pub data Mistake { expected: Text, found: Text? }

pub fn Mistake.describe(self) -> Text {
  if @found is some(word) {
    "expected {@expected}, but found \"{word}\""
  } else {
    "expected {@expected}, but the wish ends"
  }
}

pub fn parse(text: Str) -> Wish {
  spaced = text.lower_ascii().replace(",", " , ")
  var reader = Reader { words: spaced.words().list() }
  _ = reader.accept("a") or reader.accept("the")
  var parsed = Wish { subject: reader.thing() }
  if reader.peek() is none { return parsed }

  reader.demand("with")
  loop {
    parsed.clauses.push(reader.clause())
    if reader.peek() is none { return parsed }
    if reader.accept(",") { _ = reader.accept("and") } else { reader.demand("and") }
  }
}

type Reader { words: List<Str>, at: Size = 0 }

fn Reader.clause(edit self) -> Clause {
  amount = @amount()
  _ = @accept("other")
  thing = @thing()
  @demand("within")
  within = @read("a number of steps from 0 to 255", word => Steps.of(try word.parse_digits(10)))
  Clause { amount, thing, within, on_foot: @on_foot() }
}

fn Reader.on_foot(edit self) -> Barriers? {
  if @words[@at..] is not ["on", "foot", ..] { return none }
  @at += 2
  if not @accept("avoiding") { return Barriers() }

  var avoided: List<Terrain> = [@ground()]
  while @accept("or") { avoided.push(@ground()) }
  Barriers(avoided)
}

fn Reader.amount(edit self) -> Amount {
  if @accept("no") { return :no }
  if @accept("a") or @accept("the") { return :at_least(1) }
  :at_least(
    @read("\"a\", \"no\" or a count from 1 to 16", word => Count.of(try word.parse_digits(10)))
  )
}

fn Reader.thing(edit self) -> Thing {
  kinds = Kind.all.map(kind => kind.name).join(", ")
  kind = @read("a landmark ({kinds})", word => Kind.from_name(word.trim_suffix("s")))
  if @accept("on") { Thing { kind, ground: @ground() } } else { Thing { kind } }
}

fn Reader.ground(edit self) -> Terrain {
  grounds = Terrain.all.map(ground => ground.name).join(", ")
  @read("a kind of ground ({grounds})", word => {
    Terrain.all.first_where(each => each.name.trim_suffix("s") == word.trim_suffix("s"))
  })
}

fn Reader.peek(self) -> Str? { try @words.get(@at) }

// Passes over the next word if it's this one.
fn Reader.accept(edit self, word: Str) -> Bool {
  if @peek() != word { return false }
  @at += 1
  true
}

fn Reader.demand(edit self, word: Str) {
  if not @accept(word) { fail Mistake { expected: "\"{word}\"", found: @peek() } }
}

fn Reader.read<T>(edit self, expected: Str, meaning: fn(Str) -> T?) -> T {
  word = @peek() else fail Mistake { expected, found: none }
  value = meaning(word) else fail Mistake { expected, found: word }
  @at += 1
  value
}

// Returns words that `parse` reads as this wish. They're safe between a shell's single quotes.
pub fn write(wish: Wish) -> Text {
  subject = write_one(wish.subject)
  if wish.clauses.is_empty() { return subject }
  clauses = wish.clauses.map(clause => write_clause(clause, wish.subject.kind))
  "{subject} with {clauses.join(" and ")}"
}

pub fn write_clause(clause: Clause, subject: Kind) -> Text {
  other = if clause.thing.kind == subject { "other " } else { "" }
  things = match clause.amount {
    :at_least(1) if other.is_empty() => write_one(clause.thing)
    :at_least(count) => "{count} {other}{write_thing(clause.thing, is_plural: count > 1)}"
    :no => "no {other}{write_thing(clause.thing, is_plural: false)}"
  }

  straight = "{things} within {clause.within}"
  if clause.on_foot is some(barriers) { "{straight} {write_on_foot(barriers)}" } else { straight }
}

fn write_on_foot(barriers: Barriers) -> Text {
  avoided = Terrain.all.filter(ground => ground is not :sea and barriers.has(ground))
  if avoided.is_empty() { return "on foot" }
  "on foot avoiding {avoided.map(ground => ground.name).join(" or ")}"
}

pub fn write_one(thing: Thing) -> Text {
  "{if thing.kind is :start { "the" } else { "a" }} {write_thing(thing, is_plural: false)}"
}

fn write_thing(thing: Thing, is_plural: Bool) -> Text {
  name = "{thing.kind.name}{if is_plural { "s" } else { "" }}"
  if thing.ground is some(ground) { "{name} on {ground.name}" } else { name }
}
