// What the player is showing. It keeps the question or the choices, and not the route, so that an
// edit can never leave it showing a route that the story no longer has.
import ../rules/evidence { sample_route }
import ../rules/facts { FactSet, Mark, nothing_true, with_mark }
import ../rules/flow { Visit }
import ../rules/ids { RowId }
import ../rules/playing { play, replies_in }
import ../rules/problems { Problem }
import ./analysis
import ./editor
import ./selection

pub type Source =
  | choices(came_with: FactSet, ids: List<RowId>)
  | problem(id: RowId, problem: Problem)
  | arrival(id: RowId, mark: Mark)

// These limit only the pauses between a replay's steps. Drawing each step takes time as well, so a
// route of 1,000 steps plays for about half a minute.
const longest_pause = 550ms
const longest_total_pause = 8s

pub var source: Source = :choices(nothing_true, [])

// How much of the route has been shown, while it's being replayed.
pub var steps_shown: Size? = none

live whole_route = route_of(@source) else []

// What was true at the route's start. Playing on, going back and starting over all keep it, or a
// sample route couldn't be played by hand.
pub live came_with: FactSet = @whole_route.first()?.facts else nothing_true

pub live route: List<Visit> =
  @whole_route[..min(@steps_shown else @whole_route.size, @whole_route.size)]

// A route may end at a reply that isn't offered. That's shown in its menu, and not as if it's said.
pub live transcript =
  @route.filter(visit => not analysis.flow.is_reply(visit) or analysis.flow.permits(visit))

pub live heard = Set.of(@route.filter(visit => analysis.flow.permits(visit)).map(visit => visit.at))

pub live menu: List<Visit> = match @transcript.last() {
  some(last) if @source is :choices(_, _) or @transcript.size < @route.size =>
    analysis.flow.next(last)
  else => []
}

fn route_of(source: Source) -> List<Visit>? {
  if editor.story.rows.is_empty() { return none }
  match source {
    :choices(facts, ids) =>
      play(analysis.flow, facts, ids.filter_map(id => editor.story.position_of(id)))
    :arrival(id, mark) =>
      sample_route(analysis.reach, :arrives_with(mark), try editor.story.position_of(id))
    :problem(id, problem) => {
      at = try editor.story.position_of(id)
      if not analysis.problems[at].has(problem) { return none }
      sample_route(analysis.reach, problem.event(), at)
    }
  }
}

// Shows a route a step at a time, while the outline's selection follows it.
pub action replay(source: Source) {
  restart if running

  @source = source
  steps = @whole_route.size
  for step in 1..steps {
    @steps_shown = step
    select_last_row()
    await sleep(min(longest_pause, longest_total_pause / steps))
  }

  @steps_shown = none
  select_last_row()
}

pub fn stop_replay() {
  replay.stop()
  @steps_shown = none
}

pub fn skip_ahead() {
  stop_replay()
  select_last_row()
}

pub fn choose(at: Size) { play_with(replies_in(analysis.flow, @transcript) + [at]) }

// Goes back to the menu that has the reply at `at`.
pub fn rewind(at: Size) {
  play_with(replies_in(analysis.flow, @transcript).filter(reply => reply < at))
}

pub fn play_on() { play_with(replies_in(analysis.flow, @transcript)) }
pub fn start_over() { play_with([]) }
pub fn reset() { play_from(nothing_true, []) }

pub fn come_with(mark: Mark) {
  play_from(with_mark(@came_with, mark), replies_in(analysis.flow, @transcript))
}

fn play_with(replies: [Size]) { play_from(@came_with, replies) }

fn play_from(facts: FactSet, replies: [Size]) {
  @source = :choices(facts, replies.map(at => editor.story.rows[at].id))
  skip_ahead()
}

fn select_last_row() {
  if @route.last() is some(last) { selection.select(editor.story.rows[last.at].id) }
}
