// Finds each piece that a reading could have: a fixed text or a counter, with the carries on its
// two sides and its cost. What the rules allow is up to their own modules.

import ./cost { Cost }
import ./cycle { Cycle }
import ./dividing { Divided }
import ./division { Column, Division, Span }
import ./extensions { Kept }
import ./link { Link }
import ./motions
import ./parted { Treatment, Weekdays }
import ./ranking { Site }
import ./reading_graph { Node, Note, Part, Piece, Readings }
import ./years { Ranking, Taker }

// The divided examples, and how each rule stands in one search of them.
pub type Search {
  divided: read Division,
  cycles: [Cycle],
  extension: Kept?,
  has_date: Bool,
  example_count: Size,
  weekdays: Weekdays,
  ranking: Ranking = :first,
}

pub fn Search.new(
  divided: Divided,
  examples: [Text],
  cycles: [Cycle],
  working_days: Bool,
) -> Search {
  Search {
    divided: divided.division,
    cycles,
    extension: extensions.find_kept(examples, divided.division),
    has_date: divided.division.spans.any(span => span.is_date()),
    example_count: examples.size,
    weekdays: Weekdays { parted: divided.parted, treatment: :following, working_days },
  }
}

pub fn Search.treating(self, treatment: Treatment) -> Search {
  Search { ..self, weekdays: Weekdays { ..@weekdays, treatment } }
}

pub fn Search.ranked_by(self, take ranking: Ranking) -> Search { Search { ..self, ranking } }

pub fn Search.laid_out(self) -> Readings {
  reading_graph.lay_out(@every_piece(), @divided, @example_count)
}

// Starts with the pieces that take no carry, and follows each carry to the pieces that take it.
fn Search.every_piece(self) -> List<Piece> {
  var pieces = @divided.spans.flat_map(span => @pieces_of(span, none))
  for weekday in @weekdays.followers() {
    pieces.push(Piece {
      from: Node { place: weekday.from },
      to: Node { place: weekday.to },
      part: :weekday(weekday.length else continue, weekday.date_offset),
      cost: Cost {},
      note: Note { offset: weekday.offset },
    })
  }

  var followed = Set<Node>(), done = 0
  while done < pieces.size {
    reached = reached_by_carry(pieces[done])
    done += 1
    if reached is some(node) and node.link is some(link) and not followed.has(node) {
      followed.add(node)
      for at in @divided.spans_beside(node.place, link.carry.side) {
        pieces.append(@pieces_of(@divided.spans[at], link))
      }
    }
  }

  pieces
}

// Returns the node where a carry leaves this piece, if one does.
fn reached_by_carry(piece: Piece) -> Node? {
  if piece.from.link?.carry.side == :left { return piece.from }
  if piece.to.link?.carry.side == :right { piece.to } else { none }
}

// Returns the pieces that read this span, while it takes this carry.
fn Search.pieces_of(self, span: Span, incoming: Link?) -> List<Piece> {
  if @weekdays.rule_out(span, incoming is not none, @divided) { return [] }

  match span.content {
    :fixed(text) => if @fixed_piece(text, span, incoming) is some(piece) { [piece] } else { [] }
    :column(column) => @counter_pieces(column, span, incoming)
  }
}

// Returns none if the carry can't pass the text.
fn Search.fixed_piece(self, text: Str, span: Span, incoming: Link?) -> Piece? {
  note = Note { offset: @divided.offsets[span.from] }
  link = incoming else return piece_over(span, none, none, :fixed(text), Cost {}, note)
  if not link.carry.can_pass(text) { return none }

  cost = ranking.cost_of_passing(text, @ranking.left_out(text, span, link.carry, @divided))
  piece_over(span, link, link.past(text, span, @divided), :fixed(text), cost, note)
}

fn Search.counter_pieces(self, column: Column, span: Span, incoming: Link?) -> List<Piece> {
  breaks_extension = @extension is some(kept) and extensions.is_broken_by(span, kept.dot, @divided)
  if breaks_extension and @extension?.is_fixed == true { return [] }

  (offset, takes_carry) = (@divided.offsets[span.from], incoming is not none)
  is_renamed = incoming is some(link) and link.would_rename(span, @divided)
  fails_trial = @weekdays.fail_trial(span, takes_carry, @divided)

  var tried = motions.motions_of(column, incoming?.carry)
  tried.retain(motion => not @weekdays.carry_inward(span, motion.outgoing, @divided))
  var pieces = tried.map(motion => {
    taker: Taker = match incoming?.source {
      some(source) => @ranking.taker_of(column, offset, motion.counter.is_moving(), source.reach)
      none => :ordinary
    }

    site = Site { offset, breaks_extension, is_renamed, taker }
    cost = ranking.cost_of(motion, column, site, incoming, @cycles)
    outgoing =
      motion.outgoing.map(carry => Link(carry, span, takes_carry, breaks_extension, @divided))
    note = Note { offset, taker, fails_trial }
    piece_over(span, incoming, outgoing, :counter(motion.counter), cost, note)
  })

  if @has_date { put_range_order_in_cost(edit pieces) }
  pieces
}

// Tie 9 is the order of a span's pieces: `ranges.ranges_of` lists the likelier range first, and a
// Graph prefers the earlier arc once all of the cost is tied. But a date has tie 10 to come after
// it, so beside a date this counts each piece's place in that order, and puts it into the cost.
//
// Doing so in every label would change some rivals, which tests/rivals.tests shows.
fn put_range_order_in_cost(edit pieces: [Piece]) {
  for at in reverse 0..pieces.size {
    likelier = pieces[..at].count(other => differ_only_in_range(other, pieces[at]))
    pieces[at].cost.range_doubt = likelier
  }
}

// The two have to be for the same span, and the same incoming carry.
fn differ_only_in_range(a: Piece, b: Piece) -> Bool {
  a.from == b.from and a.to == b.to and a.cost == b.cost
}

fn piece_over(
  span: Span,
  incoming: Link?,
  outgoing: Link?,
  take part: Part,
  cost: Cost,
  note: Note,
) -> Piece {
  is_leftward = (incoming else outgoing)?.carry.side == :left
  (left, right) = if is_leftward { (outgoing, incoming) } else { (incoming, outgoing) }
  Piece {
    from: Node { place: span.from, link: left },
    to: Node { place: span.to, link: right },
    part,
    cost,
    note,
  }
}
