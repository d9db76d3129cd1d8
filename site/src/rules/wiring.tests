import ./draft { ending, jump, line, reply, rows_of, scene }
import ./examples { coin, letter }
import ./facts { nothing_true, with_marks, yes }
import ./flow { Visit }

fn gate() -> Flow {
  flow_of(
    rows_of([
      scene("Gate", [
        line("Guard", "A letter?", needs: [yes(letter)], sets: [yes(coin)], inside: [jump("Yard")]),
        reply("Pay", needs: [yes(coin)], inside: [line("Guard", "Thanks.")]),
        reply("Show it", needs: [yes(letter)]),
        line("Guard", "Move along."),
      ]),
      scene("Yard", [
        jump("Gate", needs: [yes(coin)]),
        jump("Nowhere", needs: [yes(letter)]),
        ending(),
      ]),
    ]),
    [],
  )
}

const has_letter = with_marks(nothing_true, [yes(letter)])
const has_both = with_marks(has_letter, [yes(coin)])

test "a line that's heard sets its facts and leads into its branch" {
  expect gate().next(Visit { at: 1, facts: has_letter }) == [Visit { at: 2, facts: has_both }]
}

test "a skipped line sets nothing, and its branch is skipped too" {
  expect gate().next(Visit { at: 1, facts: 0 })
    == [Visit { at: 3, facts: 0 }, Visit { at: 5, facts: 0 }]
}

test "the branches of a menu meet again below it" {
  expect gate().next(Visit { at: each(4, 5), facts: has_both })
    == [Visit { at: 6, facts: has_both }]
}

test "a menu is a dead end only if it offers nothing" {
  expect gate().dead_end(Visit { at: 3, facts: 0 }) == :no_reply
  expect gate().dead_end(Visit { at: 5, facts: 0 }) is none
  expect gate().dead_end(Visit { at: 3, facts: has_letter }) is none
  expect gate().next(Visit { at: 3, facts: has_letter }).is_empty()
}

test "a scene doesn't run on into the next" {
  expect gate().dead_end(Visit { at: 6, facts: 0 }) == :runs_out
}

test "a jump only leads forward" {
  expect gate().next(Visit { at: 2, facts: 0 }) == [Visit { at: 7, facts: 0 }]
  expect gate().dead_end(Visit { at: each(8, 9), facts: has_both }) == :broken_jump
  expect gate().dead_end(Visit { at: each(8, 9, 10), facts: 0 }) is none
}
