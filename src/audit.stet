// Checks one store's export against the master.
import ./align
import ./book { Book }
import ./chapter_map
import ./editions { Edition }
import ./equivalents { Equivalents }
import ./findings { Finding }
import ./gaps
import ./leaks
import ./ledger { Status, Totals }
import ./links { Link, are_sound }
import ./notice_owners
import ./notices { Notices }
import ./old_leaks
import ./order
import ./outdated
import ./passages
import ./rules
import ./runs { Texts }
import ./span { Span }
import ./stretches { Stretch }

pub data Inputs {
  master: Book,
  store: Book,
  earlier: List<Book>,
  equivalents: Equivalents,
  notices: Notices,
}

pub data Audit {
  master: Book,
  store: Book,  // without its notices
  notice_count: Size,
  links: List<Link>,
  statuses: List<Status>,
  ledger: List<Stretch<Status>>,
  findings: List<Finding>,
  sources: List<List<Span>>,  // for each store chapter, its stretches of the master
}

// Counts the characters of a chapter that have a status, among the master's first `size`.
pub spec fn Audit.count_in(self, chapter: Int, status: Status, size: Int) -> Int {
  if size <= 0 { return 0 }
  is_counted =
    @master.letters.get(size - 1)?.chapter == chapter and @statuses.get(size - 1) == status
  @count_in(chapter, status, size - 1) + if is_counted { 1 } else { 0 }
}

proof fn counts_span(audit: Audit, chapter: Int, span: Span, size: Int) {
  require 0 <= size <= audit.master.letters.size, span.end <= audit.statuses.size
  require every at, letter in audit.master.letters { span.has(at) == (letter.chapter == chapter) }
  claim every status: Status {
    audit.count_in(chapter, status, size)
      == audit.statuses[min(span.start, size)..min(span.end, size)].count_of(status)
  }

  if size > 0 { counts_span(audit, chapter, span, size - 1) }
}

pub fn Audit.chapter_totals(self, master_chapter: Size) -> Totals {
  claim result.present == @count_in(master_chapter, :present, @master.letters.size)
  claim result.altered == @count_in(master_chapter, :altered, @master.letters.size)
  claim result.missing == @count_in(master_chapter, :missing, @master.letters.size)

  span = @master.chapter_span(master_chapter)
  counted = @statuses[span.start..span.end]
  proof counts_span(self, master_chapter, span, @master.letters.size)
  ledger.totals(counted)
}

// Takes the store's notices out of it, and returns how many there were.
fn Inputs.skip_notices(edit self, master_keys: [Char]) -> Size {
  claim identical(self, Inputs { ..old self, store: @store })
  claim @store.chapters == old @store.chapters
  claim every letter in @store.letters { (old @store.letters).has(letter) }

  store_keys = @equivalents.keys(@store.letters)
  texts = Texts { master: master_keys, store: store_keys }
  inserted = notice_owners.inserted(@notices, texts, @master.breaks())
  @store.remove(inserted)
  inserted.size
}

// Does both of the jobs that earlier editions are for. It returns the findings with the outdated
// ones marked, and then any leaks of old text.
fn Inputs.mark_outdated_and_add_old_leaks(
  self,
  texts: Texts,
  pairs: [Link],
  found: [Finding],
) -> List<Finding> {
  claim every finding in found { result.any(kept => kept.is_like(finding)) }
  claim every kept in result {
    kept.is_old_leak() or found.any(finding => kept.is_like(finding))
  }

  if @earlier.is_empty() { return found }

  // Each edition is matched once for both jobs, and isn't kept.
  var marked = copy found, once_paid = List<Span>()
  store_access = @store.access()
  for earlier in @earlier {
    invariant marked.size == found.size
      and every at, finding in found { marked[at].is_like(finding) }

    edition = Edition(earlier, texts.store, @equivalents)
    marked = outdated.mark(marked, edition, texts)
    once_paid.append(old_leaks.paid_in(edition, store_access))
  }

  marked + old_leaks.find(once_paid, @master.access(), store_access, pairs, found)
}

pub fn run(take inputs: Inputs) -> Audit {
  // The books are the ones that were given, and the store's letters keep their positions.
  claim result.master == old inputs.master and result.store.chapters == old inputs.store.chapters
  claim every letter in result.store.letters { (old inputs.store.letters).has(letter) }

  // The links are true of those books, and don't depend on where the store's chapters end.
  spec same = old inputs.equivalents
  spec compared = Texts {
    master: same.keys(result.master.letters),
    store: same.keys(result.store.letters),
  }

  claim are_sound(result.links, compared)
  claim result.links == align.align(compared, result.master.breaks())

  claim rules.is_accounted_for(result)
  claim rules.reports_missing(result)
  claim rules.reports_altered(result)
  claim rules.reports_added(result)
  claim rules.reports_no_false_repeat(result)
  claim rules.repeats_can_be_deleted(result)
  claim rules.maps_every_match(result)
  claim rules.maps_only_matches(result)
  claim rules.maps_nothing_twice(result)

  spec matched_pairs = gaps.unchanged(compared, result.links)
  claim rules.reports_only_leaks(
    result,
    result.master.access(),
    result.store.access(),
    matched_pairs,
  )
  claim rules.reports_all_leaks(
    result,
    result.master.access(),
    result.store.access(),
    matched_pairs,
    compared.master,
    result.master.breaks(),
  )
  claim rules.reports_moved_paywalls(
    result,
    result.master.access(),
    result.store.access(),
    matched_pairs,
    compared,
  )

  master_keys = inputs.equivalents.keys(inputs.master.letters)
  notice_count = inputs.skip_notices(master_keys)
  store_keys = inputs.equivalents.keys(inputs.store.letters)
  (texts, breaks) = (Texts { master: master_keys, store: store_keys }, inputs.master.breaks())
  links = align.align(texts, breaks)
  matched = passages.of(master_keys.size, links)
  sources = chapter_map.of(inputs.store, matched)
  statuses = ledger.statuses(master_keys.size, links)
  accounts = stretches.of(statuses)

  disorder = order.check(master_keys.size, store_keys.size, matched, proof_only(links))
  repeats = disorder.filter(finding => finding.kind == :repeated).map(finding => finding.store)

  pairs = gaps.unchanged(texts, links)
  var found = leaks.find(texts, breaks, inputs.master.access(), inputs.store.access(), pairs)
  found.append(findings.missing(accounts, links, repeats))
  found.append(findings.altered(links))
  found.append(findings.added(store_keys.size, links))
  found.extend(disorder)
  reported = inputs.mark_outdated_and_add_old_leaks(texts, pairs, found)
    .sorted_by(finding => (Int(finding.kind), finding.store.start))

  prove every at, status in statuses {
    (status == :missing) == reported.any(finding => finding.is_missing(at))
  } by {
    prove (status == :missing)
      == accounts.any(stretch => stretch.value == :missing and stretch.span.has(at))
    prove (status == :missing) == found.any(finding => finding.is_missing(at))
  }

  proof order.still_outlast(links, disorder, reported)

  Inputs { master, store, .. } = take inputs
  Audit {
    master,
    store,
    notice_count,
    links,
    statuses,
    ledger: accounts,
    findings: reported,
    sources,
  }
}
