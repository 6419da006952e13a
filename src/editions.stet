// Matches the store to an earlier edition of the master. outdated.stet and old_leaks.stet each draw
// their own conclusions from that.
import ./align
import ./book { Access, Book }
import ./equivalents { Equivalents }
import ./gaps
import ./links { Link }
import ./runs { Texts }

// An earlier edition's text as it's compared, and its alignment with the store. Here a link's
// `master` is a part of the edition.
pub data Edition {
  keys: List<Char>,
  access: List<Access>,
  links: List<Link>,
  pairs: List<Link>,  // the text that's matched character for character
}

pub fn Edition.new(earlier: Book, store_keys: [Char], same: Equivalents) -> Edition {
  keys = same.keys(earlier.letters)
  texts = Texts { master: keys, store: store_keys }
  links = align.align(texts, earlier.breaks())
  pairs = gaps.unchanged(texts, links)
  Edition { keys, access: earlier.access(), links, pairs }
}
