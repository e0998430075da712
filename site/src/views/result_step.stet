// The last step, where the flowing text is checked and copied.
import browser
import icons { Icon }
import widgets/toasts
import ../bench { Format, Step }
import ./flowing_text { FlowingText }
import ./removed_lines { RemovedLines }
import ./review { CloseCalls }
import ./wording

pub action copy_output() {
  restart if running

  if await Clipboard.write(bench.output) {
    toasts.show("Copied the flowing text.", kind: :success)
  } else {
    toasts.show(
      "This browser wouldn’t copy it. Download it from the last step instead.",
      kind: :error,
    )
  }
}

pub view ResultStep() {
  <div class="result">
    <FlowingText text={bench.output}/>
    <aside class="stack">
      <h2>{Step.result.title}</h2>
      <p class="muted summary">{wording.summary(:result, bench.counts)}</p>
      <div class="segmented" role="group" aria-label="Format">
        for format in Format.all {
          <button aria-pressed={bench.format == format} on.click={bench.set_format(format)}>
            {format.label}
          </button>
        }
      </div>
      if bench.offers_brackets {
        <label>
          <input
            type="checkbox"
            role="switch"
            checked={bench.wants_brackets}
            on.change={bench.set_brackets(checked)}
          />
          "Footnotes in brackets"
        </label>
      }
      <div class="row">
        <button class="primary" disabled={not bench.has_output} on.click={copy_output()}>
          <Icon name={icons.clipboard_copy}/>"Copy the flowing text"
        </button>
        <button
          class="ghost"
          disabled={not bench.has_output}
          on.click={Files.download(File([bench.output], bench.format.file_name))}
        >
          <Icon name={icons.download}/>"Download"
        </button>
      </div>
      <Recap/>
      <RemovedLines/>
    </aside>
  </div>
}

view Recap() {
  <ul class="recap">
    for step in [Step.headers, :footnotes, :outline, :hyphens, :lines] {
      <li class="step-{step.name}">
        <button class="link" on.click={bench.go_to(step)}>
          {wording.summary(step, bench.counts)}
        </button>
        <CloseCalls step={step}/>
      </li>
    }
  </ul>
}
