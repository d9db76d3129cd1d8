// The story that one tab has open. Other tabs share the browser's storage, so this says when the tab
// takes the story that's there, and when it may save over it.
import ./story { Story }

// A tab is overtaken once another has saved while its own story wasn't.
pub table Standing | is_unsaved: Bool {
  saved            | false
  failed           | true
  overtaken        | true
}

// `seen` is the text that this tab last took from storage, or put there.
pub type OpenStory {
  pub readonly story: Story,
  pub readonly standing: Standing,
  pub readonly seen: Text?,
}
  // Nothing but the writer's own edit changes work that isn't saved.
  claim every method except [take_edit] {
    if (old @standing).is_unsaved { @story == old @story }
  }
  claim every method { if old @standing == :overtaken { self == old self } }

pub fn OpenStory.new(stored: Str?, take story: Story) -> OpenStory {
  OpenStory { story, standing: :saved, seen: stored }
}

// `stored` is the text that's in storage now, and `theirs` is the story that it gives. Returns true
// if that has taken the place of a different one.
pub fn OpenStory.catch_up(edit self, stored: Str?, theirs: Story) -> Bool {
  claim result == (@story != old @story)

  // A tab that can still be edited has seen what it would save over.
  claim @standing == :overtaken or stored == old @seen or @story == theirs

  // It's stopped only if there's both work to lose and a save to spare.
  claim if old @standing != :overtaken {
    (@standing == :overtaken) == ((old @standing).is_unsaved and stored != old @seen)
  }

  if stored == @seen { return false }
  if @standing.is_unsaved {
    @standing = :overtaken
    return false
  }

  is_different = theirs != @story
  self = OpenStory(stored, theirs)
  is_different
}

// `written` is the text that was saved, or none if the browser refused it.
pub fn OpenStory.take_edit(edit self, take edited: Story, written: Str?) {
  require @standing != :overtaken
  claim @story == edited and @standing.is_unsaved == (written is none)
  claim @seen == (if written is none { old @seen } else { written })

  @story = edited
  @standing = if written is none { :failed } else { :saved }
  if written is not none { @seen = written }
}
