// Reads a workload, which has one declaration on each line:
//
//   processor NAME
//   bus NAME
//   lock NAME on PROCESSOR
//   chain NAME period TICKS [deadline TICKS] [offset TICKS]
//   stage NAME on PROCESSOR cost TICKS[..TICKS] [uses LOCK for TICKS] [share TICKS]
//
// A stage belongs to the chain above it, and its share may also come before its `uses`. A # begins
// a comment.
import ./workload { Chain, Cost, LockUse, Processor, Span, Stage, Ticks, Workload, max_ticks }

const byte_order_mark = "\u{feff}"
const stage_form = "stage NAME on PROCESSOR cost TICKS[..TICKS] [uses LOCK for TICKS] [share TICKS]"

// An editor may show what follows one of these on a new line, where it doesn't look like a comment.
const other_line_breaks: List<Text> = ["\r", "\u{b}", "\u{c}", "\u{85}", "\u{2028}", "\u{2029}"]

pub data Invalid { line_number: Int, message: Text }

data LockPlace { processor: Size, index: Size }

// The words that may follow a stage's cost, before any of them is checked.
data StageOptions {
  lock_use: (Str, Str)? = none,  // the lock's name, and its time
  share: Str? = none,
}

type Reader {
  workload: Workload = Workload { processors: [], chains: [] },
  line_number: Int = 0,
  processor_indexes: Map<Text, Size> = Map(),
  lock_places: Map<Text, LockPlace> = Map(),
  chain_names: Set<Text> = Set(),
  chain_line_number: Int = 0,      // where the latest chain was declared
  stage_names: Set<Text> = Set(),  // in the latest chain
}

pub fn parse(input: [u8]) -> Workload {
  var reader = Reader {}
  unmarked = input.strip_prefix(byte_order_mark) else input
  for line in unmarked.split('\n') { reader.read_line(line) }
  reader.finish()
}

fn Reader.read_line(edit self, line: [u8]) {
  @line_number += 1
  (declaration, comment) = line.trim_end().cut('#')
  if comment is some(note) and other_line_breaks.any(mark => note.contains(mark)) {
    fail @invalid("the comment has a line break that isn't LF or CR LF")
  }

  text = declaration.utf8() else fail @invalid("the line isn't UTF-8")
  words = text.words().list()
  if words.any(word => word.chars.any(c => c.is_unsafe_to_print())) {
    fail @invalid("the line has a control character")
  }

  match words {
    [] => {}
    ["processor", name] => @add_processor(Processor { name })
    ["processor", ..] => fail @invalid("expected: processor NAME")
    ["bus", name] => @add_processor(Processor { name, is_bus: true })
    ["bus", ..] => fail @invalid("expected: bus NAME")
    ["lock", name, "on", processor] => @add_lock(name, processor)
    ["lock", ..] => fail @invalid("expected: lock NAME on PROCESSOR")
    ["chain", name, ..] => @add_chain(name, words[2..])
    ["stage", name, "on", processor, "cost", cost, ..] =>
      @add_stage(name, processor, cost, words[6..])
    ["stage", ..] => fail @invalid("expected: {stage_form}")
    else => fail @invalid("expected processor, bus, lock, chain or stage, and then a name")
  }
}

fn Reader.add_processor(edit self, processor: Processor) {
  name = processor.name
  if @processor_indexes.has(name) { fail @invalid("there's already a processor named {name}") }
  @processor_indexes[name] = @workload.processors.size
  @workload.processors.push(processor)
}

fn Reader.add_lock(edit self, name: Str, processor_name: Str) {
  if @lock_places.has(name) { fail @invalid("there's already a lock named {name}") }
  processor = @processor_named(processor_name)
  if @workload.processors[processor].is_bus {
    fail @invalid("{processor_name} is a bus, and a bus can't have a lock")
  }

  @lock_places[name] = LockPlace { processor, index: @workload.processors[processor].locks.size }
  @workload.processors[processor].locks.push(name)
}

fn Reader.add_chain(edit self, name: Str, settings: [Str]) {
  @check_latest_chain()
  if @chain_names.has(name) { fail @invalid("there's already a chain named {name}") }

  var period: Span? = none, deadline: Span? = none, offset: Ticks? = none
  for setting in settings.chunks(2) {
    match setting {
      ["period", word] if period is none => period = @span("a period", word)
      ["deadline", word] if deadline is none => deadline = @span("a deadline", word)
      ["offset", word] if offset is none => offset = @number("an offset", word, least: 0)
      else => fail @invalid("expected: chain NAME period TICKS [deadline TICKS] [offset TICKS]")
    }
  }

  interval = period else fail @invalid("chain {name} needs a period")
  @workload.chains.push(Chain {
    name,
    period: interval,
    deadline: deadline else interval,
    offset: offset else 0,
    stages: [],
  })

  @chain_names.add(name)
  @chain_line_number = @line_number
  @stage_names = Set()
}

// If a line has several mistakes, the one that's reported is the first that this finds. That
// doesn't depend on the order of its options.
fn Reader.add_stage(edit self, name: Str, processor_name: Str, cost_range: Str, ending: [Str]) {
  options = @stage_options(ending)
  if @workload.chains.is_empty() { fail @invalid("a stage needs a chain above it") }
  if @stage_names.has(name) { fail @invalid("this chain already has a stage named {name}") }

  var stage = Stage { name, processor: @processor_named(processor_name), cost: @cost(cost_range) }
  if options.lock_use is some((lock, ticks)) { stage.lock_use = @lock_use(stage, lock, ticks) }
  if options.share is some(ticks) { stage.share = @span("a share", ticks) }

  @stage_names.add(name)
  @workload.chains[@workload.chains.size - 1].stages.push(stage)
}

// Each option may be given once, and they may come in any order.
fn Reader.stage_options(self, words: [Str]) -> StageOptions {
  var options = StageOptions {}, at = 0
  while at < words.size {
    match words[at..] {
      ["uses", lock, "for", ticks, ..] if options.lock_use is none => {
        options.lock_use = (lock, ticks)
        at += 4
      }
      ["share", ticks, ..] if options.share is none => {
        options.share = ticks
        at += 2
      }
      else => fail @invalid("expected: {stage_form}")
    }
  }

  options
}

fn Reader.cost(self, range: Str) -> Cost {
  (low, high) = range.cut_text("..")
  best = @span("a cost", low)
  worst = @span("a cost", high else low)
  if best > worst { fail @invalid("a cost range goes from low to high") }
  Cost { best, worst }
}

fn Reader.lock_use(self, stage: Stage, name: Str, length: Str) -> LockUse {
  place = @lock_places.get(name) else fail @invalid("no lock named {name} is declared above")
  if place.processor != stage.processor { fail @invalid("lock {name} is on another processor") }

  ticks = @number("a lock's time", length, least: 1, most: stage.cost.worst)
  LockUse { lock: place.index, ticks }
}

// A misspelled name mustn't become a spare processor, which would make the bounds too good.
fn Reader.processor_named(self, name: Str) -> Size {
  @processor_indexes.get(name) else fail @invalid("no processor named {name} is declared above")
}

fn Reader.finish(take self) -> Workload {
  if @workload.chains.is_empty() { fail @invalid("the input ends without a chain") }
  @check_latest_chain()
  @workload
}

fn Reader.check_latest_chain(self) {
  chain = @workload.chains.last() else return
  if chain.stages.is_empty() {
    fail Invalid { line_number: @chain_line_number, message: "chain {chain.name} has no stages" }
  }

  if not chain.shares_fit() {
    fail Invalid {
      line_number: @chain_line_number,
      message: "chain {chain.name}'s given shares add up to {chain.given_ticks()}, "
        + "but its deadline is {chain.deadline}",
    }
  }
}

fn Reader.span(self, what: Str, word: Str) -> Span { @number(what, word, least: 1) }

fn Reader.number(self, what: Str, word: Str, least: Ticks, most: Ticks = max_ticks) -> Ticks {
  if word.parse_digits(10) is some(number) and least <= number <= most { return number }
  fail @invalid("{what} is a whole number of ticks from {least} to {most.with_commas()}")
}

fn Reader.invalid(self, message: Str) -> Invalid { Invalid { line_number: @line_number, message } }
