import ./draft { Draft, ending, jump, line, reply, scene }
import ./examples { Seed, coin, grown_from, letter, story_of }
import ./facts { no, yes }
import ./mentions { mentions_in }
import ./story { Story }
import ./wiring { flow_of }

fn findings_in(story: Story) -> List<Finding> {
  reach = Reach(flow_of(story.rows, story.facts))
  mentions = mentions_in(story.rows, story.facts)
  problems = List.filled_by(story.rows.size, at => problems_at(reach, at, mentions[at]))
  findings_of(story.rows, reach, problems)
}

fn check(scenes: [Draft]) -> List<Finding> { findings_in(story_of(scenes)) }

expect check([]).is_empty()
expect check([scene("Empty", [])]) == [Finding { at: 0, problem: :dead_end(:runs_out) }]

test "a mention in a shared scene is too early if any one way in is" {
  gate =
    scene("Gate", [reply("Read the letter", sets: [yes(letter)]), reply("Leave"), jump("Yard")])
  careless = scene("Yard", [line("Ola", "That letter!"), ending()])
  careful = scene("Yard", [line("Ola", "That letter!", needs: [yes(letter)]), ending()])
  expect check([gate, careless]) == [Finding { at: 5, problem: :too_early(letter) }]
  expect check([gate, careful]).is_empty()
}

test "a mention is too early even if its fact was cleared, or the row requires it to be false" {
  gate = scene("Gate", [
    line("Ola", "Masz.", sets: [yes(letter)]),
    line("Ola", "Oddaj.", sets: [no(letter)]),
    line("Ola", "That letter!", needs: if each(true, false) { [no(letter)] } else { [] }),
    ending(),
  ])
  expect check([gate]) == [Finding { at: 3, problem: :too_early(letter) }]
}

test "an ending that's skipped leaves a dead end" {
  expect check([scene("Gate", [ending(needs: [yes(coin)])])])
    == [Finding { at: 1, problem: :unreachable }, Finding { at: 1, problem: :dead_end(:runs_out) }]
}

test "rows that one mistake cuts off are listed once" {
  found = check([
    scene("Gate", [
      line("Ola", "Rich!", needs: [yes(coin)], inside: [jump("Yard")]),
      ending(),
      line("Ola", "Wait."),
      line("Ola", "Come back."),
      ending(),
    ]),
    scene("Yard", [ending()]),
  ])
  expect found.map(finding => (Int(finding.at), Int(finding.more_rows))) == [(1, 1), (4, 2), (7, 1)]
}

test "the list covers just the rows that are unreachable" (seeds: [Seed; 20]) {
  story = grown_from(seeds)
  reach = Reach(flow_of(story.rows, story.facts))
  lost = findings_in(story).filter(finding => finding.problem == :unreachable)
  for at in 0..story.rows.size {
    covering = lost.count(finding => finding.at <= at <= finding.at + finding.more_rows)
    expect covering == (if can_happen(reach, :heard, at) { 0 } else { 1 })
  }
}
