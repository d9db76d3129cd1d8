// A plain reading of an outline, which plays every route one at a time. It calls none of the code
// that it's compared with.
import ./evidence { sample_route, truth_on_arrival }
import ./examples { Seed, grown_below_a_menu, grown_from, with_starts }
import ./facts { FactId, Start }
import ./flow { Visit }
import ./ids { RowId }
import ./mentions { mentions_in }
import ./problems { Problem, problems_at }
import ./reach { Reach }
import ./rows { Row }
import ./script { scripts_of }
import ./story { Story }
import ./wiring { flow_of }

data Player { knows: List<FactId> = [], route: List<Visit> = [], last_heard_id: RowId? = none }

// All that any player has met. A route is listed with each problem that it ends in.
data Reading {
  routes: List<List<Visit>> = [],
  played: Set<Size> = Set(),
  problems: List<(Problem, List<Visit>)> = [],
  heard_in_turn: Set<(RowId, RowId)> = Set(),
}

fn read_all(story: Story) -> Reading {
  var players: List<Player> = [Player {}]
  for fact in story.facts {
    knowing = players.map(player => Player { knows: player.knows + [fact.id] })
    if fact.start == :known_true {
      players = knowing
    } else if fact.start == :either {
      players += knowing
    }
  }

  var reading = Reading {}
  for player in players { reading.come_to(story.rows, 0, player, []) }
  reading
}

// Each outline is tried with every fact at False too.
fn stories_from(seeds: [Seed], starts: [Start; 3]) -> List<Story> {
  plain: List<Story> = [grown_from(seeds), grown_below_a_menu(seeds)]
  plain + plain.map(story => with_starts(story, starts))
}

// Replies at the depths in `answered` belong to menus that are over.
fn Reading.read_down(edit self, rows: [Row], at: Size, player: Player, answered: [Size]) {
  if at == rows.size or rows[at].kind == :scene {
    return @problems.push((:dead_end(:runs_out), player.route))
  }

  row = rows[at]
  outer = answered.filter(depth => depth < row.depth)
  if row.kind != :reply {
    @come_to(rows, at, player, outer)
  } else if answered.has(row.depth) {
    @read_down(rows, skip(rows, at), player, answered)
  } else {
    @try_replies(rows, at, player, outer + [row.depth])
  }
}

fn Reading.try_replies(edit self, rows: [Row], first: Size, player: Player, answered: [Size]) {
  var at = first, has_choice = false
  while rows.get(at) is some(row) and row.kind == :reply and row.depth == rows[first].depth {
    if player.can_hear(row) { has_choice = true }
    @come_to(rows, at, player, answered)
    at = skip(rows, at)
  }

  if not has_choice {
    @problems.push((:dead_end(:no_reply), player.route_to(first)))
  }
}

fn Reading.come_to(edit self, rows: [Row], at: Size, take player: Player, answered: [Size]) {
  row = rows[at]
  player.route = player.route_to(at)
  @routes.push(player.route)
  if not player.can_hear(row) {
    if row.kind != :reply { @read_down(rows, skip(rows, at), player, answered) }
    return
  }

  @played.add(at)
  if row.kind is :line | :reply { @hear(row, edit player) }
  if row.kind is :scene | :line | :reply { @read_down(rows, at + 1, player, answered) }
  if row.kind != :jump { return }
  match rows[at..].find_where(below => below.kind == :scene and row.content.target == below.id) {
    some(offset) => @come_to(rows, at + offset, player, [])
    none => @problems.push((:dead_end(:broken_jump), player.route))
  }
}

// A generated row has no words, so it mentions only what the writer says that it does.
fn Reading.hear(edit self, row: Row, edit player: Player) {
  for mention in row.content.mentions {
    if mention.value and not player.knows.has(mention.fact) and not row.content.sets.has(mention) {
      @problems.push((:too_early(mention.fact), player.route))
    }
  }

  for mark in row.content.sets {
    player.knows.retain(fact => fact != mark.fact)
    if mark.value { player.knows.push(mark.fact) }
  }

  if player.last_heard_id is some(before) { @heard_in_turn.add((before, row.id)) }
  player.last_heard_id = row.id
}

fn Player.can_hear(self, row: Row) -> Bool {
  row.content.needs.all(need => @knows.has(need.fact) == need.value)
}

fn Player.route_to(self, at: Size) -> List<Visit> {
  @route + [Visit { at, facts: u16(@knows.sum(fact => 1 << fact)) }]
}

fn skip(rows: [Row], at: Size) -> Size {
  var below = at + 1
  while below < rows.size and rows[below].depth > rows[at].depth { below += 1 }
  below
}

fn end_of(route: [Visit]) -> Visit { route[route.size - 1] }

test "the search and the lanes agree with reading every route down the outline" (
  seeds: [Seed; 20],
  starts: [Start; 3],
) {
  story = each(stories_from(seeds, starts))
  (reading, reach) = (read_all(story), Reach(flow_of(story.rows, story.facts)))
  seen = Set.of(reading.routes.map(route => end_of(route)))
  for at in 0..story.rows.size {
    expected = seen.keys().filter(visit => visit.at == at).map(visit => visit.facts)
    expect reach.visits(at).map(visit => visit.facts).sorted() == expected.sorted()
    for fact in story.facts {
      times_true = expected.count(facts => (facts >> fact.id) % 2 == 1)
      expect (truth_on_arrival(reach, at, fact.id)?.label else "-")
        == how_often(times_true, expected.size - times_true)
    }
  }
}

table how_often(times_true: Int, times_false: Int) -> Str {
  0 | 0 => "-"
  0 | _ => "never"
  _ | 0 => "always"
  _ | _ => "sometimes"
}

test "the problems are those that a player runs into, on the routes that are shown" (
  seeds: [Seed; 20],
  starts: [Start; 3],
) {
  story = each(stories_from(seeds, starts))
  (reading, reach) = (read_all(story), Reach(flow_of(story.rows, story.facts)))
  for at, mentioned in mentions_in(story.rows, story.facts) {
    met = reading.problems.filter(((_, route)) => end_of(route).at == at)
    var expected = Set.of(met.map(((problem, _)) => problem))
    if not reading.played.has(at) { expected.add(:unreachable) }
    found = problems_at(reach, at, mentioned)
    expect Set.of(found) == expected and found.size == expected.size
    for problem in found {
      match sample_route(reach, problem.event(), at) {
        some(route) if problem == :unreachable => {
          expect reading.routes.has(route) and end_of(route).at == at
        }
        some(route) => { expect met.has((problem, route)) }
        none => { expect reading.routes.all(route => end_of(route).at != at) }
      }
    }
  }
}

test "a script's lead-ins are the lines that a player can hear just before" (
  seeds: [Seed; 20],
  starts: [Start; 3],
) {
  story = each(stories_from(seeds, starts))
  lines =
    scripts_of(story, Reach(flow_of(story.rows, story.facts))).flat_map(script => script.lines)
  listed = lines.flat_map(line => line.lead_ins.map(before => (before.id, line.row.id)))
  expect listed.sorted() == read_all(story).heard_in_turn.keys().sorted()
}
