// The story that one tab has open. Other tabs share the browser's storage, so this says when the
// tab takes the story that's there, and when it may save over it.
import ./story { Story }

pub table Standing | is_unsaved: Bool {
  stand_in         | false  // It's the sample, since storage had no story to give.
  saved            | false
  failed           | true
  lost             | true  // What was saved has been cleared or damaged.
  overtaken        | true  // Another tab has saved while this one's story wasn't.
}

// The first save to an empty storage begins a new `era`. So a tab that was frozen can tell another
// tab's edit of its story from one that was saved after the site's data was cleared.
pub data Stored { text: Text?, era: Text? }

// `seen` is what this tab last took from storage, or put there.
pub type OpenStory {
  pub readonly story: Story,
  pub readonly standing: Standing,
  pub readonly seen: Stored,
}
  // Nothing but the writer's own edit changes work that isn't saved.
  claim every method except [take_edit] {
    if (old @standing).is_unsaved { @story == old @story }
  }
  claim every method {
    if old @standing == :overtaken { self == old self }
  }

// Here and below, `found` is the story that the stored text gives, if it can be read.
pub fn OpenStory.new(stored: Stored, found: Story?, take sample: Story) -> OpenStory {
  story = found else return OpenStory { story: sample, standing: :stand_in, seen: stored }
  OpenStory { story, standing: :saved, seen: stored }
}

// Returns true if another tab's story has taken this one's place.
pub fn OpenStory.catch_up(edit self, stored: Stored, found: Story?) -> Bool {
  spec was = old self
  spec is_news = stored.text is not none and stored.text != was.seen.text
  claim result == (@story != was.story)

  // A tab that can still be edited has seen what it would save over, and only a save stops one.
  claim if @standing != :overtaken { stored.text is none or stored.text == @seen.text }
  claim if @standing == :overtaken { was.standing == :overtaken or is_news }

  // A saved story gives way to another tab's, unless storage has been cleared in between.
  claim if was.standing == :saved and was.seen.era is not none {
    @story
      == (if is_news and stored.era == was.seen.era { found else was.story } else { was.story })
  }

  // If storage is empty, the tab keeps its story, and doesn't call it saved.
  claim if stored.text is none { @story == was.story and @standing != :saved }

  if stored.text is none {
    if @standing == :saved { @standing = :lost }
    return false
  }

  if stored.text == @seen.text { return false }
  was_cleared = @seen.era is not none and stored.era != @seen.era
  if @standing.is_unsaved or (@standing == :saved and was_cleared) {
    @standing = :overtaken
    return false
  }

  @seen = stored
  theirs = found else {
    if @standing == :saved { @standing = :lost }
    return false
  }

  is_different = theirs != @story
  @story = theirs
  @standing = :saved
  is_different
}

// `written` is what's in storage after the save, or none if the browser refused it.
pub fn OpenStory.take_edit(edit self, take edited: Story, written: Stored?) {
  require @standing != :overtaken
  claim @story == edited and @standing.is_unsaved == (written is none)
  claim @seen == (written else old @seen)

  @story = edited
  @standing = if written is none { :failed } else { :saved }
  if written is some(stored) { @seen = stored }
}
