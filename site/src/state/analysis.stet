// What's known about the open story. None of it is stored, so none of it can be out of date.
import ../rules/mentions { mentions_in }
import ../rules/problems { findings_of, problems_at }
import ../rules/reach { Reach }
import ../rules/wiring { flow_of }
import ./editor

pub live flow = flow_of(editor.story.rows, editor.story.facts)
pub live reach = Reach(@flow)

// These two have an item for each row.
pub live mentions = mentions_in(editor.story.rows, editor.story.facts)
pub live problems = List.filled_by(@mentions.size, at => problems_at(@reach, at, @mentions[at]))

pub live findings = findings_of(editor.story.rows, @reach, @problems)
