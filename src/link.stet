// A carry on its way from one counter to its neighbor, with what the label's rules need to know of
// where it came from.

import ./carry { Carry }
import ./division { Division, Span }
import ./renaming
import ./years { Reach }

// It only has a source if it's a cycle's carry that the examples don't show. Those are the ones
// that rules 7 to 9 in NOTES.md are about.
pub data Link { carry: Carry, source: Source? }

pub data Source {
  is_ready_made: Bool,     // Whether the cycle is read in a ready-made name, or a part of one.
  breaks_extension: Bool,  // Whether the cycle changes an extension that should be kept.
  reach: Reach,
}

// Returns the link for the carry that this span gives.
pub fn Link.new(
  take given: Carry,
  span: Span,
  takes_carry: Bool,
  breaks_extension: Bool,
  divided: Division,
) -> Link {
  if given.is_shown() or not span.is_name() { return Link { carry: given, source: none } }

  is_ready_made = renaming.is_in_name(span, divided)
  reach = years.reach_of(given, span, takes_carry, is_ready_made, divided)
  Link { carry: given, source: Source { is_ready_made, breaks_extension, reach } }
}

// Whether it would change a name that should stay whole, if it went into this span.
pub fn Link.would_rename(self, span: Span, divided: Division) -> Bool {
  @source is some(source) and source.is_ready_made and renaming.stays_whole(span, divided)
}

// Returns the link after it has passed over a span's word.
pub fn Link.past(self, word: Str, span: Span, divided: Division) -> Link {
  source = @source else return self
  reach = source.reach.past(word, span, source.is_ready_made, divided)
  Link { carry: @carry, source: Source { ..source, reach } }
}
