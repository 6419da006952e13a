// What an audit says, given the links that matching found. `audit.run` is proved to keep these
// rules.
import ./audit { Audit }
import ./book { Access, Break }
import ./chance
import ./chapter_map
import ./findings { Kind }
import ./leaks
import ./links { Link }
import ./order
import ./runs { Texts }
import ./stretches

// Each master character has one status, which the links decide, and is in one stretch of the
// ledger.
pub spec fn is_accounted_for(audit: Audit) -> Bool {
  audit.statuses.size == audit.master.letters.size
    and stretches.tiles(audit.ledger, audit.statuses.size)
    and every at, status in audit.statuses {
      (status == :present) == audit.links.any(link => link.wording == :same and link.master.has(at))
        and (status == :missing) == not audit.links.any(link => link.master.has(at))
        and every stretch in audit.ledger {
          if stretch.span.has(at) { stretch.value == status }
        }
    }
}

// A master character is in a missing finding just if that's its status.
pub spec fn reports_missing(audit: Audit) -> Bool {
  every at, status in audit.statuses {
    (status == :missing) == audit.findings.any(finding => finding.is_missing(at))
  }
}

// The altered findings are the altered links.
pub spec fn reports_altered(audit: Audit) -> Bool {
  audit.links.all(
    link => link.wording != :altered
      or audit.findings.any(finding => finding.kind == :altered and finding.is_about(link))
  )
    and audit.findings.all(
      finding => finding.kind != :altered
        or audit.links.any(link => link.wording == :altered and finding.is_about(link))
    )
}

// A store character is in an added finding just if it's in no link.
pub spec fn reports_added(audit: Audit) -> Bool {
  every at in 0..audit.store.letters.size {
    audit.findings.any(finding => finding.kind == :added and finding.store.has(at))
      == not audit.links.any(link => link.store.has(at))
  }
}

// A paywall finding is matched text that's all on the wrong side, or else is from an earlier
// edition.
pub spec fn reports_only_leaks(
  audit: Audit,
  master: [Access],
  store: [Access],
  pairs: [Link],
) -> Bool {
  every finding in audit.findings {
    if finding.kind is :exposed | :locked {
      finding.is_old_leak() or leaks.is_leak(finding, master, store, pairs)
    }
  }
}

// Matched text that's on the wrong side is in a paywall finding, unless its wording recurs.
pub spec fn reports_all_leaks(
  audit: Audit,
  master: [Access],
  store: [Access],
  pairs: [Link],
  keys: [Char],
  breaks: [Break],
) -> Bool {
  every link in pairs {
    every piece: Link, kind: Kind {
      if link.has_piece(piece) and leaks.has_crossed(kind, piece, master, store) {
        audit.findings.any(finding => finding.covers(kind, piece))
          or chance.is_excused(keys, breaks, master, piece.master)
      }
    }
  }
}

// A paywall that has simply moved has a finding of just that text, unless it cancels against its
// twin.
pub spec fn reports_moved_paywalls(
  audit: Audit,
  master: [Access],
  store: [Access],
  pairs: [Link],
  texts: Texts,
) -> Bool {
  every link in pairs {
    every piece: Link, kind: Kind {
      if link.has_piece(piece) and leaks.has_simply_moved(kind, piece, texts, master, store) {
        audit.findings.any(finding => finding.kind == kind and finding.is_about(piece))
          or leaks.cancels(kind, piece, texts, master, store, pairs)
      }
    }
  }
}

// Nothing is called repeated unless some master character is in two links.
pub spec fn reports_no_false_repeat(audit: Audit) -> Bool {
  not links.use_master_once(audit.links) or audit.findings.all(finding => finding.kind != :repeated)
}

// Deleting all the repeats leaves a copy of each master character that the store has.
pub spec fn repeats_can_be_deleted(audit: Audit) -> Bool {
  every at, status in audit.statuses {
    status == :missing or audit.links.any(link => order.outlasts_repeats(link, at, audit.findings))
  }
}

// The map has each matched character under the store chapter that it's in.
pub spec fn maps_every_match(audit: Audit) -> Bool {
  every link in audit.links, master_at: Int, store_at: Int {
    if link.pairs(master_at, store_at) {
      chapter_map.has(audit.sources, audit.store, master_at, store_at)
    }
  }
}

// Whether a link with text in this store chapter reaches this place in the master.
spec fn is_reached(audit: Audit, chapter: Int, edge: Int) -> Bool {
  any link in audit.links {
    link.master.start <= edge <= link.master.end
      and not link.store.is_apart(audit.store.chapter_span(chapter))
  }
}

// Each stretch of the map starts and ends at links that have text in its chapter.
pub spec fn maps_only_matches(audit: Audit) -> Bool {
  audit.sources.size == audit.store.chapters.size and every chapter, spans in audit.sources {
    every span in spans {
      is_reached(audit, chapter, span.start) and is_reached(audit, chapter, span.end)
    }
  }
}

// No master character is in two stretches of the map unless some master character is in two links.
pub spec fn maps_nothing_twice(audit: Audit) -> Bool {
  not links.use_master_once(audit.links) or chapter_map.are_apart(audit.sources)
}
