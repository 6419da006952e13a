// Turns an alignment into the paywall's findings. Each book is given as its characters' access.
import ./book { Access, Break }
import ./chance
import ./findings { Finding, Kind }
import ./links { Link }
import ./paywall { is_all }
import ./runs { Texts }

// Whether a pair of spans is paid and given away, or free and charged for, as `kind` says.
pub spec fn has_crossed(kind: Kind, text: Link, master: [Access], store: [Access]) -> Bool {
  (kind == :exposed and is_all(master, text.master, :paid) and is_all(store, text.store, :free))
    or (kind == :locked and is_all(master, text.master, :free) and is_all(store, text.store, :paid))
}

// Whether a finding is all on the wrong side, is the right way round, and is matched text.
pub spec fn is_leak(finding: Finding, master: [Access], store: [Access], pairs: [Link]) -> Bool {
  finding.master is some(span)
    and has_crossed(
      finding.kind,
      Link { master: span, store: finding.store, wording: :same },
      master,
      store,
    )
    and paywall.is_matched(span, finding.store, pairs)
}

pub fn find(
  texts: Texts,
  breaks: [Break],
  master: [Access],
  store: [Access],
  pairs: [Link],
) -> List<Finding> {
  require pairs.all(link => link.wording != :same or link.master.size() == link.store.size())

  claim every finding in result { is_leak(finding, master, store, pairs) }

  // Every piece of matched text on the wrong side is in a finding, unless its wording recurs.
  claim every link in pairs {
    every piece: Link, kind: Kind {
      if link.has_piece(piece) and has_crossed(kind, piece, master, store) {
        result.any(finding => finding.covers(kind, piece))
          or chance.is_excused(texts.master, breaks, master, piece.master)
      }
    }
  }

  crossings = paywall.crossings(master, store, pairs)
  chance.rule_out(crossings, pairs, texts, breaks, master).map(crossing => crossing.finding())
}
