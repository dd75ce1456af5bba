// Lays out all the readings of some examples as a graph, in which each route is one reading.
//
// A node is a place in the examples, with the carry that's crossing it, if there is one. An arc is
// a fixed text or a counter. So whether a counter fits only depends on the nodes beside it, and the
// readings never have to be listed.

import ./cost { Cost }
import ./counter { Counter }
import ./cycle { Cycle }
import ./date_notation { NameLength }
import ./dates { DateOrder }
import ./dividing { Divided }
import ./division { Column, Division, Span }
import ./extensions { Kept }
import ./link { Link }
import ./motions
import ./parted { Treatment, Weekdays }
import ./ranking { Site }
import ./reading { Series }
import ./routes { Arc, Graph }
import ./years { Ranking, Taker }

pub type Part =
  | fixed(Text)
  | counter(Counter)
  | weekday(length: NameLength, date_offset: Size)  // It follows the date that starts there.

// Arc i of the graph adds parts[i] to a reading.
pub type Readings {
  pub readonly graph: Graph,
  pub readonly parts: List<Part>,
  pub readonly is_crossed: List<Bool>,  // Whether a carry crosses each node.
  notes: List<Note>,
  example_count: Size,
}
  where parts.size == graph.arcs.size and every at, part in parts {
    graph.arcs[at].cost.moving
      == if part is :counter(counter) and counter.is_moving() { 1 } else { 0 }
  }

data Node { place: Size, link: Link? = none }

// A part, and the nodes on its left and its right.
data Piece { from: Node, to: Node, part: Part, cost: Cost, note: Note }

// What the rules about a whole reading need to know of a piece.
data Note {
  offset: Size,               // Where it starts in the first example.
  taker: Taker = :ordinary,   // What the year rule makes of it.
  fails_trial: Bool = false,  // Whether it could put a parted weekday out of time with its date.
}

data Search {
  divided: read Division,
  cycles: [Cycle],
  extension: Kept?,
  has_date: Bool,
  example_count: Size,
  weekdays: Weekdays,
  ranking: Ranking = :first,
}

// Tries the three ways to read parted weekdays, in the order that NOTES.md gives. A label that has
// none just gets the second.
pub fn readings_of(
  examples: [Text],
  cycles: [Cycle],
  order: DateOrder? = none,
  working_days: Bool = false,
) -> Readings {
  require not examples.is_empty()

  joined = dividing.divide(examples, cycles, order, working_days, :across_any_text)
  search = Search(joined, examples, cycles, working_days)

  // 1. As a cycle's names, if the winner would then have them in time.
  if not joined.parted.is_empty() and search.treating(:any_names).passes_trial() {
    return search.treating(:names_in_time).readings()
  }

  // 2. As following their dates, if any reading then fits, or there are none to read another way.
  following = search.readings()
  if joined.has_only_close_weekdays or following.best_route() is not none { return following }

  // 3. As a cycle's names in time, along with those that have only fixed words before their dates.
  // Only as a name can a weekday give a carry that the examples show, or be in a longer name.
  apart = dividing.divide(examples, cycles, order, working_days, :across_symbols)
  Search(apart, examples, cycles, working_days).treating(:names_in_time).readings()
}

fn Search.new(divided: Divided, examples: [Text], cycles: [Cycle], working_days: Bool) -> Search {
  Search {
    divided: divided.division,
    cycles,
    extension: extensions.find_kept(examples, divided.division),
    has_date: divided.division.spans.any(span => span.is_date()),
    example_count: examples.size,
    weekdays: Weekdays { parted: divided.parted, treatment: :following, working_days },
  }
}

fn Search.treating(self, treatment: Treatment) -> Search {
  Search { ..self, weekdays: Weekdays { ..@weekdays, treatment } }
}

// Whether there's a winner, and it has every parted weekday in time with its date.
fn Search.passes_trial(self) -> Bool {
  tried = @laid_out()
  tried.best_route() is some(route) and not route.any(at => tried.notes[at].fails_trial)
}

fn Search.laid_out(self) -> Readings { lay_out(@every_piece(), @divided, @example_count) }

// Lays out the readings, and then does so again if the year rule wants them ranked another way.
fn Search.readings(self) -> Readings {
  first = @laid_out()
  if not first.notes.any(note => note.taker.raises_doubt()) { return first }

  route = first.best_route() else return first
  takers = route.map(at => (first.notes[at].offset, first.notes[at].taker))
  ranking = years.second_ranking(first.series_along(route), takers) else return first
  second = Search { ..self, ranking }.laid_out()
  winner = second.best_route().map(best => second.series_along(best))
  if ranking.stands(winner) { second } else { first }
}

// Returns the route of the best reading, if any fits.
pub fn Readings.best_route(self) -> List<Size>? {
  // The cheapest way to read a lone example is as fixed text, which doesn't continue it.
  if @example_count > 1 { @graph.cheapest_route() } else { @graph.cheapest_moving_route() }
}

pub fn Readings.series_along(self, route: [Size]) -> Series {
  claim result.moving_count() == @graph.moving_along(route)

  var texts: List<Text> = [""], counters = List<Counter>()
  counted = route.filter(at => @parts[at] is not :fixed(_))
  for done, at in route {
    invariant counters.count(counter => counter.is_moving()) == @graph.moving_along(route[..done])

    match @parts[at] {
      :fixed(text) => texts[counters.size].add(text)
      :counter(counter) => {
        counters.push(counter)
        texts.push("")
      }
      :weekday(length, date_offset) => {
        counters.push(@weekday_along(counted, length, date_offset))
        texts.push("")
      }
    }
  }

  reading.assemble(texts, counters, @example_count)
}

// `counted` has a route's arcs that aren't fixed text.
fn Readings.weekday_along(self, counted: [Size], length: NameLength, date_offset: Size) -> Counter {
  claim not result.is_moving()

  position = counted.partition_point(at => @notes[at].offset < date_offset)
  :counter(date) = @parts[counted[position]] else panic("a date that changes is a counter")
  date.weekday(length, position)
}

// Starts with the pieces that take no carry, and follows each carry to the pieces that take it.
fn Search.every_piece(self) -> List<Piece> {
  var pieces = @divided.spans.flat_map(span => @pieces_of(span, none))
  for weekday in @weekdays.followers() {
    pieces.push(Piece {
      from: Node { place: weekday.from },
      to: Node { place: weekday.to },
      part: :weekday(weekday.length else continue, weekday.date_offset),
      cost: Cost {},
      note: Note { offset: weekday.offset },
    })
  }

  var followed = Set<Node>(), done = 0
  while done < pieces.size {
    reached = pieces[done].reached_by_carry()
    done += 1
    if reached is some(node) and node.link is some(link) and not followed.has(node) {
      followed.add(node)
      for at in @divided.spans_beside(node.place, link.carry.side) {
        pieces.append(@pieces_of(@divided.spans[at], link))
      }
    }
  }

  pieces
}

// Returns the node where a carry leaves this piece, if one does.
fn Piece.reached_by_carry(self) -> Node? {
  if @from.link?.carry.side == :left {
    @from
  } else if @to.link?.carry.side == :right {
    @to
  } else {
    none
  }
}

// Returns the pieces that read this span, while it takes this carry.
fn Search.pieces_of(self, span: Span, incoming: Link?) -> List<Piece> {
  if @weekdays.rule_out(span, incoming is not none, @divided) { return [] }

  match span.content {
    :fixed(text) => if @fixed_piece(text, span, incoming) is some(piece) { [piece] } else { [] }
    :column(column) => @counter_pieces(column, span, incoming)
  }
}

// Returns none if the carry can't pass the text.
fn Search.fixed_piece(self, text: Str, span: Span, incoming: Link?) -> Piece? {
  note = Note { offset: @divided.offsets[span.from] }
  link = incoming else return piece_over(span, none, none, :fixed(text), Cost {}, note)
  if not link.carry.can_pass(text) { return none }

  cost = ranking.cost_of_passing(text, @ranking.left_out(text, span, link.carry, @divided))
  piece_over(span, link, link.past(text, span, @divided), :fixed(text), cost, note)
}

fn Search.counter_pieces(self, column: Column, span: Span, incoming: Link?) -> List<Piece> {
  breaks_extension = @extension is some(kept) and extensions.is_broken_by(span, kept.dot, @divided)
  if breaks_extension and @extension?.is_fixed == true { return [] }

  (offset, takes_carry) = (@divided.offsets[span.from], incoming is not none)
  is_renamed = incoming is some(link) and link.would_rename(span, @divided)
  fails_trial = @weekdays.fail_trial(span, takes_carry, @divided)

  var tried = motions.motions_of(column, incoming?.carry)
  tried.retain(motion => not @weekdays.carry_inward(span, motion.outgoing, @divided))
  pieces = tried.map(motion => {
    taker: Taker = match incoming?.source {
      some(source) => @ranking.taker_of(column, offset, motion.counter.is_moving(), source.reach)
      none => :ordinary
    }

    site = Site { offset, breaks_extension, is_renamed, taker }
    cost = ranking.cost_of(motion, column, site, incoming, @cycles)
    outgoing =
      motion.outgoing.map(carry => Link(carry, span, takes_carry, breaks_extension, @divided))
    note = Note { offset, taker, fails_trial }
    piece_over(span, incoming, outgoing, :counter(motion.counter), cost, note)
  })

  if @has_date { with_ranges_ranked(pieces) } else { pieces }
}

// Of the pieces that only differ in their range, the likelier comes first, and so wins a tie. But
// that has to be settled before the ties between a date's steps, which takes a cost.
fn with_ranges_ranked(pieces: [Piece]) -> List<Piece> {
  List.filled_by(pieces.size, at => {
    piece = pieces[at]
    range_doubt = pieces[..at].count(other => {
      other.from == piece.from and other.to == piece.to and other.cost == piece.cost
    })

    Piece { ..piece, cost: Cost { ..piece.cost, range_doubt } }
  })
}

fn piece_over(
  span: Span,
  incoming: Link?,
  outgoing: Link?,
  take part: Part,
  cost: Cost,
  note: Note,
) -> Piece {
  is_leftward = (incoming else outgoing)?.carry.side == :left
  (left, right) = if is_leftward { (outgoing, incoming) } else { (incoming, outgoing) }
  Piece {
    from: Node { place: span.from, link: left },
    to: Node { place: span.to, link: right },
    part,
    cost,
    note,
  }
}

// Numbers the nodes from left to right, and sorts the pieces to match, as a Graph needs.
fn lay_out(take pieces: List<Piece>, divided: Division, example_count: Size) -> Readings {
  (start, end) = (Node { place: 0 }, Node { place: divided.end })
  var nodes = Set.of([start, end])
  for piece in pieces { nodes.extend([piece.from, piece.to]) }

  ordered = nodes.keys().sorted_by(node => divided.offsets[node.place])
  var numbers = Map<Node, Size>()
  for number, node in ordered { numbers[node] = number }

  pieces.sort_by_int(piece => number_of(piece.from, numbers))
  arcs = pieces.map(piece => {
    Arc { from: number_of(piece.from, numbers), to: number_of(piece.to, numbers), cost: piece.cost }
  })

  graph = Graph {
    arcs,
    node_count: numbers.size,
    start: number_of(start, numbers),
    end: number_of(end, numbers),
  }

  is_crossed = ordered.map(node => node.link is not none)
  notes = pieces.map(piece => piece.note)
  Readings { graph, parts: pieces.map(piece => piece.part), is_crossed, notes, example_count }
}

fn number_of(node: Node, numbers: Map<Node, Size>) -> Size {
  numbers.get(node) else panic("every node was numbered")
}
