// Decides which runs are real matches, and not stock phrases that two texts share by chance.
import ./runs { Run, Texts, min_match }
import ./seeds { Index, seed_size }

// Wording that recurs in the master is what a stock phrase looks like, so it takes this much of it
// to establish a match.
pub const min_recurring_match = 4 * min_match

// Runs that follow each other closely in both texts, as they do around small edits. `distinctive`
// counts those of its `matched` characters whose wording is only in one place in the master.
type Chain { runs: List<Run>, matched: Size, distinctive: Size }

fn Chain.is_established(self) -> Bool {
  @distinctive >= min_match or @matched >= min_recurring_match
}

fn Chain.last(self) -> Run { @runs[@runs.size - 1] }

fn Chain.add(edit self, run: Run, index: Index) {
  @runs.push(run)
  @matched += run.size
  if not @is_established() { @distinctive += distinctive_size(run, index) }
}

// Counts the run's characters that are part of some unique seed.
fn distinctive_size(run: Run, index: Index) -> Size {
  var count = 0, counted_to = 0
  for at in run.master..=run.master_end() - seed_size {
    if index.is_unique(at) {
      count += at + seed_size - max(at, counted_to)
      counted_to = at + seed_size
    }
  }

  count
}

// Whether `next` goes on from about where `run` stops in the master.
fn continues(run: Run, next: Run) -> Bool {
  (next.master - run.master_end()).abs() < min_match and next.master_end() > run.master_end()
}

// Returns `next` with its start as early as it can be, without taking characters that `run` has.
// It may have started late because a stock phrase took its first characters.
fn fit_after(texts: Texts, run: Run, next: Run) -> Run {
  master_gap = next.master - run.master_end()
  if master_gap < 0 and continues(run, next) { return next.move_start(-master_gap) }

  store_gap = next.store - run.store_end()
  room = if master_gap >= 0 { min(master_gap, store_gap) } else { store_gap }
  next.move_start(-texts.agreement_before(next, room))
}

// Returns the chain that a run continues. Stock phrases may lie between the two, but no real match.
fn chain_for(chains: [Chain], run: Run) -> Size? {
  for at, chain in reverse chains {
    if run.store - chain.last().store_end() >= min_match { break }
    if continues(chain.last(), run) { return at }
    if chain.is_established() { break }
  }

  none
}

fn chains_of(texts: Texts, index: Index) -> List<Chain> {
  var chains = List<Chain>()
  for run in runs.find(texts, index) {
    if chain_for(chains, run) is some(at) {
      chains.truncate(at + 1)
      chains[at].add(fit_after(texts, chains[at].last(), run), index)
    } else {
      var chain = Chain { runs: [], matched: 0, distinctive: 0 }
      chain.add(run, index)
      chains.push(chain)
    }
  }

  chains
}

fn runs_of(texts: Texts, index: Index, is_kept: fn(Chain) -> Bool) -> List<Run> {
  var anchors = List<Run>()
  for chain in chains_of(texts, index) {
    if not is_kept(chain) { continue }
    for run in chain.runs {
      anchors.push(fit_after(texts, anchors.last() else Run { master: 0, store: 0, size: 0 }, run))
    }
  }

  anchors
}

// Returns the runs that are part of an established match, in the store's order.
pub fn find(texts: Texts, index: Index) -> List<Run> {
  runs_of(texts, index, chain => chain.is_established())
}

// Also returns those that would be a match if the master used their wording only once.
pub fn find_even_if_stock(texts: Texts, index: Index) -> List<Run> {
  runs_of(texts, index, chain => chain.matched >= min_match)
}
