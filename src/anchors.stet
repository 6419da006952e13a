// Decides which runs are real matches, and not stock phrases that two texts share by chance.
import ./distinctive
import ./runs { Run, Texts, max_edit, min_match }
import ./seeds { Index }
import ./span { Span }

// Wording that recurs in the master is what a stock phrase looks like, so it takes this much of it
// to establish a match.
pub const min_recurring_match = 4 * min_match

// Asides can hold any number of phrases, so this limit keeps a long row from taking quadratic time.
const max_phrases = 32

// Runs that follow each other closely in both texts, as they do around small edits. `unique`
// counts those of its `matched` characters that are distinctive, until it's established.
type Chain { runs: List<Run>, matched: Size, unique: Size }

fn Chain.is_established(self) -> Bool { @unique >= min_match or @matched >= min_recurring_match }

fn Chain.last(self) -> Run { @runs[@runs.size - 1] }

// `fresh` is the part of the run that counts, which leaves out any text that the last run has.
fn Chain.add(edit self, run: Run, fresh: Run, index: Index) {
  @runs.push(run)
  @matched += fresh.size
  if not @is_established() { @unique += distinctive.size_in(fresh.master_span(), index) }
}

fn Chain.new(run: Run, index: Index) -> Chain {
  var chain = Chain { runs: [], matched: 0, unique: 0 }
  chain.add(run, run, index)
  chain
}

// Whether a run is enough to establish a match alone. Otherwise it may be a stock phrase.
pub fn is_enough(run: Run, index: Index) -> Bool {
  run.size >= min_match and Chain(run, index).is_established()
}

// Whether `next` goes on from about where `run` stops in the master.
fn continues(run: Run, next: Run) -> Bool {
  (next.master - run.master_end()).abs() <= max_edit and next.master_end() > run.master_end()
}

// Returns `next` with its start as early as it can be, without taking characters that `run` has.
// It may have started late because a stock phrase took its first characters.
fn fit_after(texts: Texts, run: Run, next: Run) -> Run {
  master_gap = next.master - run.master_end()
  if master_gap < 0 and continues(run, next) { return next.move_start(-master_gap) }

  store_gap = next.store - run.store_end()
  room = if master_gap >= 0 { min(master_gap, store_gap) } else { store_gap }
  next.move_start(-texts.agreement_before(next, room))
}

// Parts of the store, in order, that don't count toward the distance between two runs. `totals`
// has the size of those before each one, and then of them all.
type Asides { spans: [Span], totals: List<Size> }

fn Asides.new(spans: [Span]) -> Asides {
  var totals: List<Size> = [0]
  for at, span in spans { totals.push(totals[at] + span.size()) }
  Asides { spans, totals }
}

// Counts the store's other characters before a place.
fn Asides.text_before(self, at: Size) -> Int {
  passed = @spans.partition_point(span => span.end <= at)
  min(at, @spans.get(passed)?.start else at) - @totals[passed]
}

// Returns the chain that a run continues. Stock phrases may lie between the two, but no real match.
fn chain_for(chains: [Chain], run: Run, asides: Asides) -> Size? {
  for at in reverse max(chains.size - max_phrases, 0)..chains.size {
    chain = chains[at]
    if asides.text_before(run.store) - asides.text_before(chain.last().store_end()) > max_edit {
      break
    }

    if continues(chain.last(), run) { return at }
    if chain.is_established() { break }
  }

  none
}

fn chains_of(texts: Texts, index: Index, asides: Asides) -> List<Chain> {
  var chains = List<Chain>()
  for run in runs.find(texts, index) {
    if chain_for(chains, run, asides) is some(at) {
      chains.truncate(at + 1)
      chains[at].add(run, fit_after(texts, chains[at].last(), run), index)
    } else {
      chains.push(Chain(run, index))
    }
  }

  chains
}

// Returns the runs that are part of an established match, in the store's order. They aren't fitted
// yet, so neighbors may have the same master text.
pub fn find(texts: Texts, index: Index, asides: [Span] = []) -> List<Run> {
  chains_of(texts, index, Asides(asides))
    .filter(chain => chain.is_established() or chain.runs.any(run => is_enough(run, index)))
    .flat_map(chain => chain.runs)
}

// Also returns those that would be a match if the master used their wording only once.
pub fn find_even_if_stock(texts: Texts, index: Index) -> List<Run> {
  chains_of(texts, index, Asides([]))
    .filter(chain => chain.matched >= min_match)
    .flat_map(chain => chain.runs)
}

// Returns the runs with each one fitted to the one before it, or joined to it if they then meet.
pub fn fit(texts: Texts, found: [Run]) -> List<Run> {
  var anchors = List<Run>()
  for run in found {
    next = fit_after(texts, anchors.last() else Run { master: 0, store: 0, size: 0 }, run)
    if edit anchors.last() is some(last)
        and last.master_end() == next.master
        and last.store_end() == next.store {
      last.size += next.size
    } else {
      anchors.push(next)
    }
  }

  anchors
}
