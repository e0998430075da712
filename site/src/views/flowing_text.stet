// Shows a copy of the repaired text, exactly as it's written.
import ../bench
import ../rules/rows { passages_of }

pub view FlowingText(text: Str) {
  live passages = passages_of(text, bench.repaired)

  <article class="sheet flowing" aria-label="Flowing text" tabindex="0">
    if text.is_empty() { <p class="empty">"Every line has been removed."</p> }
    for i, passage in @passages key i row_height 110 {
      if passage.level is some(level) {
        <p class="heading" role="heading" aria-level={level} dir="auto">{passage.text}</p>
      } else {
        <p class="paragraph" dir="auto">{passage.text}</p>
      }
    }
  </article>
}
