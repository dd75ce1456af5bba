// The year rule: a cycle's carry that the examples don't show goes to the year, and other numbers
// stay. That's rule 7 in NOTES.md, with tie 7, the exception in tie 2, and the second ranking.
//
// 1. As such a carry leaves its cycle, it gets a Reach, which says where else it could go.
// 2. The counter that it goes into is some kind of Taker, and each kind has its effect on the ties.
// 3. The rule is also about a reading as a whole, which no one counter's cost can say. So the
//    takers in the first Ranking's winner decide whether there's a second.

import big { Integer }
import ./carry { Carry }
import ./counter { Side }
import ./division { Column, Division, Span }
import ./notation { Notation }
import ./reading { Series }
import ./renaming

// Whether a counter looks like a year: four digits, from 1900 to 2099, in the first example.
pub fn is_year(notation: Notation, first: Integer) -> Bool {
  notation is :digits(width) and width <= 4 and first.to_int() is some(1900..=2099)
}

// Where else a cycle's carry could go.
pub data Reach {
  is_for_year: Bool,  // Whether it's a month's, or its cycle could reach a year on its other side.
  alternative: Alternative,
}

// What else it could go to, among the numbers that don't change. A year outranks the others.
pub type Alternative = nothing | other_number | year

// Returns the reach of a carry as it leaves the cycle in this span.
pub fn reach_of(
  carry: Carry,
  span: Span,
  takes_carry: Bool,
  is_ready_made: Bool,
  divided: Division,
) -> Reach {
  var reach = Reach { is_for_year: carry.is_from_months, alternative: :nothing }
  for at in spans_behind(span, carry, divided) {
    :column(column) = divided.spans[at].content else continue
    has_year = is_year(column.notation, column.values[0])
    if has_year { reach.is_for_year = true }

    // A cycle that takes a carry from one side can only pass it on to the other.
    if takes_carry or reach.alternative == :year { continue }
    if column.notation is not :digits(_) or not column.is_constant() { continue }
    if is_ready_made and renaming.stays_whole(divided.spans[at], divided) { continue }
    reach.alternative = if has_year { :year } else { :other_number }
  }

  reach
}

// Returns the reach after the carry has passed over a span's word. A number that it can pass is too
// short to be a year.
pub fn Reach.past(self, word: Str, span: Span, is_ready_made: Bool, divided: Division) -> Reach {
  is_first_number = @alternative == :nothing
    and word.bytes.any(byte => byte.is_digit())
    and not (is_ready_made and renaming.stays_whole(span, divided))
  Reach { ..self, alternative: if is_first_number { :other_number } else { @alternative } }
}

// Returns the positions of the spans that the carry could reach on its other side.
fn spans_behind(span: Span, carry: Carry, divided: Division) -> List<Size> {
  back: Side = if carry.side == :left { :right } else { :left }
  var found = List<Size>(), place = span.end_on(back)
  loop {
    spans = divided.spans_beside(place, back)
    found.extend(spans)
    passed = spans.first_where(
      at => divided.spans[at].content is :fixed(text) and carry.can_pass(text)
    ) else return found
    place = divided.spans[passed].end_on(back)
  }
}

// The second ranking goes as if the strays weren't in the label. It has the offsets of those in the
// first one's winner.
pub type Ranking = first | second(Set<Size>)

// What a counter is to this rule.
pub type Taker =
  | ordinary      // It takes no unshown carry from a cycle, or the rule has nothing to say of it.
  | year          // It wins tie 7.
  | excused_year  // It also moves, which is no guess in tie 2, since a number would move otherwise.
  | stray         // It's another number, and the carry is for a year. That costs nothing yet.
  | barred        // It's a stray in the second ranking, where its carry counts as lost in tie 3.

// Says what a column is, at this offset in the first example, if it takes a carry with this reach.
pub fn Ranking.taker_of(
  self,
  column: Column,
  offset: Size,
  is_moving: Bool,
  reach: Reach,
) -> Taker {
  if is_year(column.notation, column.values[0]) {
    is_excused = self is :first and is_moving and reach.alternative == :other_number
    return if is_excused { :excused_year } else { :year }
  }

  is_stray = reach.is_for_year and column.notation is :digits(_)
  match self {
    :first => if is_stray { :stray } else { :ordinary }
    :second(strays) => if is_stray or strays.has(offset) { :barred } else { :ordinary }
  }
}

// Returns how many characters tie 8 leaves out of a carry's distance for passing this word. In the
// second ranking, that's a number and the space before it, so that the month in "Dec 15, 2024" is
// as near to its year as the one in "Dec, 2024".
pub fn Ranking.left_out(self, word: Str, span: Span, carry: Carry, divided: Division) -> Size {
  if self is :first or carry.is_shown() or not word[0].is_digit() { return 0 }

  befores = divided.spans_beside(span.from, :left)
  has_space = befores.any(at => divided.spans[at].content == :fixed(" "))
  if has_space { word.size + 1 } else { word.size }
}

// Whether a winner that has this taker may have to be ranked again.
pub fn Taker.raises_doubt(self) -> Bool { self is :stray | :excused_year }

// Returns the second ranking, if the first one's winner calls for it. Each of that winner's takers
// comes after its offset.
pub fn second_ranking(winner: Series, takers: [(Size, Taker)]) -> Ranking? {
  if not takers.any(((_, taker)) => taker.raises_doubt()) or not carries_to_year(winner) {
    return none
  }

  :second(Set.of(takers.filter(((_, taker)) => taker == :stray).map(((offset, _)) => offset)))
}

// Whether this ranking is the one that's used, given its winner. If the first had no stray, the
// second only took away a year's excuse, and that mustn't leave the year with no carry.
pub fn Ranking.stands(self, winner: Series?) -> Bool {
  :second(strays) = self else return true
  not strays.is_empty() or (winner is some(series) and carries_to_year(series))
}

// Whether one of its cycles carries to a year, shown or not.
fn carries_to_year(series: Series) -> Bool {
  any at, counter in series.counters {
    counter.notation is :names(_)
      and counter.carry is some(side)
      and series.counters.get(if side == :left { at - 1 } else { at + 1 }) is some(neighbor)
      and is_year(neighbor.notation, neighbor.start)
  }
}
