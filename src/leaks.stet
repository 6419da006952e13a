// Turns an alignment into the paywall's findings. Each book is given as its characters' access.
import ./book { Access, Break }
import ./chance
import ./findings { Finding, Kind }
import ./links { Link }
import ./paywall { Crossing, is_all }
import ./runs { Texts }

// Whether a pair of spans is paid and given away, or free and charged for, as `kind` says.
pub spec fn has_crossed(kind: Kind, text: Link, master: [Access], store: [Access]) -> Bool {
  (kind == :exposed and is_all(master, text.master, :paid) and is_all(store, text.store, :free))
    or (kind == :locked and is_all(master, text.master, :free) and is_all(store, text.store, :paid))
}

// Whether a finding is all on the wrong side, is the right way round, and is matched text.
pub spec fn is_leak(finding: Finding, master: [Access], store: [Access], pairs: [Link]) -> Bool {
  finding.master is some(span)
    and has_crossed(
      finding.kind,
      Link { master: span, store: finding.store, wording: :same },
      master,
      store,
    )
    and paywall.is_matched(span, finding.store, pairs)
}

// Whether the characters at two places are on the wrong side, as `kind` says.
spec fn is_wrong_at(
  kind: Kind,
  master_at: Int,
  store_at: Int,
  master: [Access],
  store: [Access],
) -> Bool {
  (kind == :exposed and master.get(master_at) == :paid and store.get(store_at) == :free)
    or (kind == :locked and master.get(master_at) == :free and store.get(store_at) == :paid)
}

// Whether some text is all that has changed sides there, and the store reads exactly as the master
// does around it.
pub spec fn has_simply_moved(
  kind: Kind,
  text: Link,
  texts: Texts,
  master: [Access],
  store: [Access],
) -> Bool {
  has_crossed(kind, text, master, store)
    and not is_wrong_at(kind, text.master.start - 1, text.store.start - 1, master, store)
    and not is_wrong_at(kind, text.master.end, text.store.end, master, store)
    and chance.reads_alike(texts, text.master, text.store)
}

// Whether the master has the same wording on the other side, and that's matched across the paywall
// the opposite way, at a place where the store doesn't read as the master does.
pub spec fn cancels(
  kind: Kind,
  text: Link,
  texts: Texts,
  master: [Access],
  store: [Access],
  pairs: [Link],
) -> Bool {
  any twin: Crossing {
    twin.intended == (if kind == :exposed { Access.free } else { Access.paid })
      and paywall.is_real(twin, master, store)
      and paywall.is_matched(twin.master, twin.store, pairs)
      and chance.are_twins(texts.master, text.master, twin.master)
      and not chance.reads_alike(texts, twin.master, twin.store)
  }
}

pub fn find(
  texts: Texts,
  breaks: [Break],
  master: [Access],
  store: [Access],
  pairs: [Link],
) -> List<Finding> {
  require pairs.all(link => link.wording != :same or link.master.size() == link.store.size())

  claim every finding in result { is_leak(finding, master, store, pairs) }

  // Every piece of matched text on the wrong side is in a finding, unless its wording recurs.
  claim every link in pairs {
    every piece: Link, kind: Kind {
      if link.has_piece(piece) and has_crossed(kind, piece, master, store) {
        result.any(finding => finding.covers(kind, piece))
          or chance.is_excused(texts.master, breaks, master, piece.master)
      }
    }
  }

  // A paywall that has simply moved is found to the character, whatever its wording.
  claim every link in pairs {
    every piece: Link, kind: Kind {
      if link.has_piece(piece) and has_simply_moved(kind, piece, texts, master, store) {
        result.any(finding => finding.kind == kind and finding.is_about(piece))
          or cancels(kind, piece, texts, master, store, pairs)
      }
    }
  }

  crossings = paywall.crossings(master, store, pairs)
  chance.rule_out(crossings, pairs, texts, breaks, master).map(crossing => crossing.finding())
}
