// The story that's open, and the row that's selected.
import ../sample { sample_story }

pub var story = sample_story()

pub var selected_id: Int? = none
pub live selected_at: Size? = if @selected_id is some(id) { @story.position_of(id) } else { none }

pub fn select(id: Int?) { @selected_id = id }
