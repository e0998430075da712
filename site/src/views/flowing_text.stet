// Shows exactly what will be copied.
import ../bench
import ../rules/rows { passages_of }

pub view FlowingText() {
  live passages = passages_of(bench.output, bench.repaired)

  <article class="sheet flowing" aria-label="Flowing text" tabindex="0">
    if bench.output.is_empty() { <p class="empty">"Every line has been removed."</p> }
    for i, passage in @passages key i row_height 110 {
      if passage.level is some(level) {
        <p class="heading" role="heading" aria-level={level} dir="auto">{passage.text}</p>
      } else {
        <p class="paragraph" dir="auto">{passage.text}</p>
      }
    }
  </article>
}
