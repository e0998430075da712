// The first step, where the text comes in.
import icons { Icon }
import uploads
import widgets/toasts
import ../bench { Step }
import ../sample
import ./flowing_text { FlowingText }

action open_file(file: File) {
  restart if running

  text = await Files.read_text(file)
  if text is some(words) and not words.starts_with("%PDF-") {
    bench.replace_text(words)
  } else {
    toasts.show(
      "That isn’t a UTF-8 text file. Open it in its own reader, and copy the text from there.",
      kind: :error,
    )
  }
}

fn open_first(files: [File]) {
  if files.first() is some(file) { open_file(file) }
}

pub view PasteStep() {
  <div class="paste">
    <hgroup>
      <h2>{Step.paste.title}</h2>
      <p>
        "Paste from a PDF or any paged document. Headers come out, footnotes move to the end, and "
        "broken words and lines are joined. You can flip every decision, and nothing leaves your browser."
      </p>
    </hgroup>
    <uploads.DropZone class="intake" on.files={open_first(value)}>
      <textarea
        aria-label="Copied text"
        placeholder="Paste your text here, or drop a text file."
        spellcheck="false"
        wrap="off"
        autofocus={bench.is_empty}
        value={bench.text}
        on.input={match event.input_type {
          "insertFromPaste" => bench.replace_text(value)
          "historyUndo" | "historyRedo" => bench.revert_text(value)
          else => bench.type_text(value)
        }}
      ></textarea>
      <div class="row">
        if bench.is_empty {
          <button class="primary" on.click={bench.replace_text(sample.report)}>
            "Try a sample report"
          </button>
        } else {
          <button class="primary" on.click={bench.go_to(:headers)}>
            "Start the repair"<Icon name={icons.arrow_right}/>
          </button>
        }
        <uploads.FileButton
          class="ghost"
          accept=".txt,text/plain"
          multiple={false}
          on.files={open_first(value)}
        >
          <Icon name={icons.file_text}/>"Open a file"
        </uploads.FileButton>
        if not bench.text.is_empty() {
          <button class="ghost end" on.click={bench.replace_text("")}>"Clear"</button>
        }
      </div>
    </uploads.DropZone>
    if bench.is_empty { <Illustration/> } else { <FlowingText text={bench.with_notes_at_end}/> }
  </div>
}

view Illustration() {
  <figure class="sheet illustration">
    <figcaption>"As it was copied"</figcaption>
    <div class="before">
      <p>"Where the marsh is open, sedi"<mark class="dropped">"-"</mark></p>
      <p>"ment settles fast.¹ The long"<mark class="kept">"-"</mark></p>
      <p class="lifted">"¹ Nine millimetres a year."</p>
      <p><del>"14"</del></p>
      <p><del>"Estuary Trust · Annual Survey"</del></p>
      <p>"term records agree, and so does"</p>
      <p>"our long-term sediment plan."</p>
    </div>
    <p class="caption">"As it was written"</p>
    <div class="after">
      <p>
        "Where the marsh is open, " <mark>"sediment"</mark> " settles fast.¹ The "
        <mark>"long-term"</mark> " records agree, and so does our long-term sediment plan."
      </p>
      <p class="lifted">"¹ Nine millimetres a year."</p>
    </div>
  </figure>
}
