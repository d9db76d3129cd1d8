// Small pieces that several views draw.
import icons { Icon }
import ../rules/facts { Mark }
import ../rules/problems { Problem }
import ../rules/recordings { Status }
import ../rules/rows { Kind, Row }
import ../state/editor
import ../wording { title_of, tone_of }

pub view KindIcon(kind: Kind) {
  match kind {
    :scene => <Icon name={icons.clapperboard}/>
    :line => <Icon name={icons.message_square}/>
    :reply => <Icon name={icons.corner_down_right}/>
    :jump => <Icon name={icons.arrow_down_right}/>
    :ending => <Icon name={icons.flag}/>
  }
}

pub view Needs(row: Row) {
  <span class="needs"><Marks marks={row.content.needs} for_yes="if" for_no="if not"/></span>
}

pub view Sets(row: Row) {
  <Marks marks={row.content.sets} for_yes="sets" for_no="clears"/>
}

// A chip for each mark, such as "if not Has ring".
view Marks(marks: [Mark], for_yes: Str, for_no: Str) {
  for i, mark in marks key i {
    " "
    <span class="mark fact-{mark.fact}">
      <i>
        {if mark.value { for_yes } else { for_no }}
      </i>
      " {editor.story.fact_label(mark.fact)}"
    </span>
  }
}

pub view ProblemBadge(problem: Problem) {
  <span class="badge {tone_of(problem)}">
    match problem {
      :dead_end(_) => <Icon name={icons.octagon_x}/>
      :too_early(_) => <Icon name={icons.alarm_clock}/>
      :unreachable => <Icon name={icons.ear_off}/>
    }
    {title_of(problem)}
  </span>
}

pub view Spoken(words: Str, direction: Str) {
  if not direction.is_blank() { <div class="direction">"({direction})"</div> }
  <div class="words">{words}</div>
}

pub view StatusMark(status: Status) {
  <span class="status" class.success={status == :recorded} class.warning={status == :changed}>
    {status.label}
  </span>
}
