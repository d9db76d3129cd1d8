// The buttons that add, move and delete rows.
import icons { Icon }
import extra/tree_view/movable
import widgets/menus
import ../rules/ids { code_of }
import ../rules/rows { Kind, Row }
import ../rules/story { Place }
import ../state/editor
import ../state/writing
import ./parts { KindIcon }

const kinds: List<Kind> = [:line, :reply, :jump, :ending, :scene]

pub view AddButtons() {
  <div class="toolbar" role="group" aria-label="Add a row">
    <small class="muted">"Add"</small>
    for kind in kinds {
      <button
        class="ghost small"
        aria-label="Add {kind.name}"
        disabled={not writing.can_add(kind)}
        on.click={writing.add(kind)}
      >
        <KindIcon kind={kind}/>{kind.label}
      </button>
    }
  </div>
}

pub view RowButtons(row: Row) {
  <div class="row-buttons">
    <StepButton row={row} step={:up} label="Move up"><Icon name={icons.arrow_up}/></StepButton>
    <StepButton row={row} step={:down} label="Move down">
      <Icon name={icons.arrow_down}/>
    </StepButton>
    if row.kind != :scene {
      <StepButton row={row} step={:outward} label="Outdent">
        <Icon name={icons.arrow_left_to_line}/>
      </StepButton>
      <StepButton row={row} step={:inward} label="Indent">
        <Icon name={icons.arrow_right_to_line}/>
      </StepButton>
      <SceneMenu row={row}/>
    }
    <button
      class="ghost icon small"
      aria-label="Delete row"
      data-tip="Delete, with all that's under it"
      on.click={writing.remove_selected()}
    >
      <Icon name={icons.trash_2}/>
    </button>
  </div>
}

view StepButton(row: Row, step: movable.Step, label: Str, children: view()) {
  live move = movable.move_by(writing.tree, code_of(row.id), step, into_leaves: true)
  would_leave_scene = step == :outward and row.depth == 1

  <button
    class="ghost icon small"
    aria-label={label}
    data-tip={label}
    disabled={@move is none or would_leave_scene}
    on.click={writing.move(copy (@move else return))}
  >
    children()
  </button>
}

view SceneMenu(row: Row) {
  <menus.Menu
    class="ghost icon small"
    aria-label="Move to a scene"
    data-tip="Move to the start of a scene"
  >
    view label() { <Icon name={icons.folder_input}/> }
    for at, scene in editor.story.rows {
      if scene.kind != :scene { continue }
      <menus.MenuItem on.click={writing.move_to(row.id, Place { at: at + 1, depth: 1 })}>
        {scene.words()}
      </menus.MenuItem>
    }
  </menus.Menu>
}
