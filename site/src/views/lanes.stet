// Each fact has a lane down the side of the outline, which is solid where the fact is always true
// on arrival, broken where it's sometimes true, and a hairline where it never is.
import ../rules/evidence { Truth, truth_on_arrival }
import ../rules/facts { max_facts }
import ../state/analysis
import ../state/editor

pub view Lanes(at: Size) {
  // This doesn't read the story's words, so typing doesn't work it out again.
  live truths = List.filled_by(max_facts, fact => truth_on_arrival(analysis.reach, at, fact))

  <span class="lanes">
    for fact in editor.story.facts {
      truth = @truths[fact.id]
      words = "{fact.label()}: {truth?.label else "no route arrives"}"
      <span
        class="lane fact-{fact.id}"
        data-truth={truth?.label}
        role="img"
        aria-label={words}
        data-tip={words}
      ></span>
    }
  </span>
}

pub view LaneHeadings(children: view()) {
  <div class="lane-headings">
    <div>
      children()
      <p class="legend">
        <span>"True on arrival:"</span>
        for truth in Truth.all {
          <span><span class="lane" data-truth={truth.label}></span>{truth.label}</span>
        }
      </p>
    </div>
    <span class="lanes">
      for fact in editor.story.facts {
        <span class="lane-name fact-{fact.id}"><span>{fact.label()}</span></span>
      }
    </span>
  </div>
}
