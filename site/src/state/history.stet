// The steps for Undo and Redo. This only keeps them, and the editor puts one in the story's place.
import extra/undo
import ../rules/ids { RowId }
import ../rules/story { Story }

pub data Version { story: Story, selected_id: RowId? }
pub type Way = undo | redo

var steps = undo.History<Version>.new(max_steps: 200)

pub fn can(way: Way) -> Bool {
  match way {
    :undo => @steps.can_undo()
    :redo => @steps.can_redo()
  }
}

pub fn record(take before: Version) { @steps.record(before) }

// Exchanges the version that's showing for the one before or after it.
pub fn step(way: Way, edit version: Version) {
  match way {
    :undo => @steps.undo(edit version)
    :redo => @steps.redo(edit version)
  }
}

pub fn clear() { @steps.clear() }
