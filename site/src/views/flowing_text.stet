// Shows exactly what will be copied.
pub view FlowingText(text: Str) {
  <article class="sheet flowing" aria-label="Flowing text" tabindex="0">
    if text.is_empty() { <p class="empty">"Every line has been removed."</p> }
    for i, paragraph in text.split_text("\n\n") key i row_height 110 {
      <p class="paragraph" dir="auto">{paragraph}</p>
    }
  </article>
}
