// One worker's parts for some checkpoints in a row. Where checkpoints are close, most of them find
// its share as it was, so a part that repeats is stored once, with a count.
import ./combiner { Part }

pub type Parts { runs: Deque<Run> = Deque(), pub readonly size: Size = 0 }
  claim @size == written_out(@runs.items()).size

data Run { part: Part, count: Size } where count > 0

// A part for each of the checkpoints.
pub spec fn Parts.items(self) -> [Part] {
  claim result.size == @size

  written_out(@runs.items())
}

spec fn written_out(runs: [Run]) -> [Part] { runs.flat_map(run => run.items()) }

spec fn Run.items(self) -> [Part] { range_list(0, @count).map(_ => @part) }

pub fn Parts.new() -> Parts {
  claim result.items().size == 0

  Parts {}
}

// How many parts take memory.
pub fn Parts.stored(self) -> Size { @runs.size }

pub fn Parts.push(edit self, take part: Part) {
  claim identical(@items(), (old self).items() + [old part])

  @runs.push_back(Run { part, count: 1 })
  @size += 1
}

pub fn Parts.repeat_last(edit self) {
  require @size > 0

  claim identical(@items(), (old self).items() + [(old self).items()[old @size - 1]])

  @runs[@runs.size - 1].count += 1
  @size += 1
}

pub fn Parts.append(edit self, take later: Parts) {
  claim identical(@items(), (old self).items() + (old later).items())

  @size += later.size
  var runs = take later.runs
  while runs.pop_front() is some(run) { @runs.push_back(run) }
}

pub fn Parts.first(self) -> read Part {
  require @size > 0

  claim identical(result, @items()[0])

  proof the_first_run_comes_first(@runs.items())
  @runs[0].part
}

pub fn Parts.drop_first(edit self) {
  require @size > 0

  claim identical(@items(), (old self).items()[1..])

  spec before = @runs.items()
  proof the_first_run_comes_first(before)
  if @runs[0].count == 1 {
    _ = @runs.pop_front()
  } else {
    @runs[0].count -= 1
    prove identical(@runs.items()[1..], before[1..])
  }

  @size -= 1
}

proof fn the_first_run_comes_first(runs: [Run]) {
  require runs.size > 0

  claim identical(written_out(runs), runs[0].items() + written_out(runs[1..]))
}
