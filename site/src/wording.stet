// How the page puts a row, a problem, a refusal or a warning into words.
import ./rules/evidence { can_happen }
import ./rules/facts { Mark }
import ./rules/flow { DeadEnd }
import ./rules/ids { code_of }
import ./rules/open_story { Standing }
import ./rules/problems { Problem }
import ./rules/reach { Reach }
import ./rules/rows { Row }
import ./rules/story { Story }
import ./rules/story_file { Refusal }

pub fn caption(rows: [Row], row: Row) -> Text {
  if row.kind != :jump { return row.words() }
  scene = rows.first_where(other => other.id == row.content.target) else return "Jump to no scene"
  "Jump to {scene.words()}"
}

pub table title_of(problem: Problem) -> Str {
  :dead_end(_)  => "Dead end"
  :too_early(_) => "Too early"
  :unreachable  => "Unreachable"
}

pub table tone_of(problem: Problem) -> Literal {
  :dead_end(_)  => "danger"
  :too_early(_) => "warning"
  :unreachable  => "lost"
}

pub table explain_dead_end(cause: DeadEnd) -> Str {
  :runs_out    => "The scene runs out here, with no jump or ending to take."
  :broken_jump => "This jump doesn't lead to a scene further down."
  :no_reply    => "The player can get to these replies with none of them on offer."
}

pub fn explain(story: Story, reach: Reach, at: Size, problem: Problem) -> Text {
  match problem {
    :dead_end(cause) => explain_dead_end(cause)
    :too_early(fact) =>
      "It mentions “{story.fact_label(fact)}”, and can be heard while that's false."
    :unreachable => explain_unreachable(story, reach, at)
  }
}

fn explain_unreachable(story: Story, reach: Reach, at: Size) -> Text {
  row = story.rows[at]
  if row.kind == :scene { return "No route jumps to this scene." }
  if not can_happen(reach, :arrives, at) { return "No route gets this far." }
  needs = row.content.needs
  if needs.first_where(need => not can_happen(reach, :arrives_with(need), at)) is some(need) {
    return "It requires {describe(story, need)}, and no route arrives that way."
  }

  "No route arrives with {needs.map(need => describe(story, need)).join(" and ")} at once."
}

pub fn describe(story: Story, mark: Mark) -> Text { "“{story.fact_label(mark.fact)}” {mark.value}" }

// It follows the file's name.
pub fn explain_refusal(refusal: Refusal) -> Text {
  match refusal {
    :not_a_story => "isn't a story that this page can open."
    :unknown_field(path) => "has a field that this page doesn't know: “{path}”."
    :bad_identifier(written) =>
      "has an identifier that isn't one to four capitals and then four or more digits: “{written}”."
    :repeated(id) => "has an identifier twice: {code_of(id)}."
    :two_batches(character) => "has two open batches for {character}."
    :number_below_one(id) => "has a row whose number is below 1: {code_of(id)}."
    :recorded_below_one(id) => "has a recorded or sent line whose number is below 1: {code_of(id)}."
  }
}

pub data Warning { key text: Text, tone: Literal }

// All that the page has to say of the browser's storage, most urgent first.
pub fn storage_warnings(standing: Standing, is_unreadable: Bool) -> List<Warning> {
  var warnings = List<Warning>()
  if unsaved_warning(standing) is some(text) { warnings.push(Warning { text, tone: "danger" }) }
  if is_unreadable and standing is :stand_in | :failed {
    text = "The story saved in this browser couldn't be read, so this is the sample. "
      + "The Story menu can download what was saved."
    warnings.push(Warning { text, tone: "warning" })
  }

  warnings
}

fn unsaved_warning(standing: Standing) -> Text? {
  match standing {
    :stand_in | :saved => none
    :failed => "This browser couldn't save your changes. To keep them, use Story, Save to a file."
    :lost => "This story isn't saved, since the browser's copy was cleared or damaged. "
      + "Your next edit saves it again."
    :overtaken => "Another tab has saved a story, and this one isn't saved, so it can't be edited. "
      + "To keep it, use Story, Save to a file. A reload shows the other tab's."
  }
}
