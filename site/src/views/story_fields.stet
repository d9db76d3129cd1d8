// Fields that hold the story's text. Each saves what's typed, as one step of Undo for each visit,
// and makes Ctrl+Z the page's Undo instead of the browser's.
import widgets/combobox { Combobox }
import ../rules/facts { Fact, FactId }
import ../state/commands
import ../state/editor
import ../state/typing { StoryField }
import ../state/writing { rewrite }

pub view StoryInput(field: StoryField, text: Str, ...input) {
  <input
    value={text}
    on.input={type_in(field, value)}
    on.keydown={commands.press_in_story_field(event)}
    ...
  />
}

pub view StoryTextArea(field: StoryField, text: Str, id: HtmlName, ...textarea) {
  <textarea
    id={id}
    value={text}
    on.input={type_in(field, value)}
    // Undo may select another row, whose field takes this one's place.
    on.keydown={if commands.press_in_story_field(event) { Window.focus(id) }}
    ...
  ></textarea>
}

pub view StoryCombobox(field: StoryField, text: Str, options: [Text], ...Combobox) {
  <Combobox
    text={text}
    options={options}
    no_options=""
    on.input={type_in(field, value)}
    on.pick={type_in(field, value)}
    on.keydown={commands.press_in_story_field(event)}
    ...
  >
    view row(option) { {option} }
  </Combobox>
}

fn type_in(field: StoryField, text: Str) {
  match field {
    :title => editor.change(story => story.title = text, typed_in: field)
    :words(id) => rewrite(id, content => content.text = text, typed_in: field)
    :speaker(id) => rewrite(id, content => content.speaker = text, typed_in: field)
    :direction(id) => rewrite(id, content => content.direction = text, typed_in: field)
    :fact_name(id) => rewrite_fact(id, fact => fact.name = text, field)
    :cues(id) => rewrite_fact(id, fact => fact.cues = text, field)
  }
}

fn rewrite_fact(id: FactId, make_change: fn(edit Fact), field: StoryField) {
  var fact = copy (editor.story.facts.first_where(it => it.id == id) else return)
  make_change(edit fact)
  editor.change(story => story.rewrite_fact(fact), typed_in: field)
}
