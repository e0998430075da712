// The copied lines with their proofreader's marks, each paragraph beside its flowing form.
import ../bench
import ../rules/rows { Block, MarkedLine, Row }
import ./marks { BreakMarks, HyphenMarks, OutlineMarks, WholeLineMark }

const pixels_above_shown_line = 100.0

// The line that was last pointed at or jumped to, which is lit on both sides.
var lit_line: Size? = none

// Only what's in sight is drawn, so the line's paragraph has to be brought into view first.
pub action show_line(at: Size) {
  restart if running

  start = bench.rows.last_where(row => row.start <= at)?.start else return
  @lit_line = at
  Window.scroll_to_row("galley", "{start}", 0.0)
  await next_draw()
  Window.scroll_to_row("lines-{start}", "{at}", -pixels_above_shown_line)
}

pub view Galley() {
  <section class="galley" aria-label="The text, line by line">
    <div class="pair titles"><h3>"As it was copied"</h3><h3 class="flowed">"As it flows"</h3></div>
    <div id="galley" tabindex="0" on.pointerleave={@lit_line = none}>
      for row in bench.rows row_height 150 { <RowPair row={row}/> }
    </div>
  </section>
}

view RowPair(row: Row) {
  <div class="pair">
    <div class="copied" id="lines-{row.start}">
      for marked in row.lines row_height 24 { <CopiedLine marked={marked}/> }
    </div>
    <div class="flowed">
      for block in row.blocks { <FlowedBlock block={block}/> }
    </div>
  </div>
}

view CopiedLine(marked: MarkedLine) {
  line = marked.line

  <div
    class="line is-{marked.place.name}"
    class.lit={@lit_line == marked.at}
    on.pointerenter={@lit_line = marked.at}
  >
    <span class="line-number">"{line.number}"</span>
    <span class="words" dir="auto" style.padding-inline-start="{min(line.indent, 12) * 3}px">
      match (bench.step, marked.piece) {
        (:headers, _) | (_, none) => <WholeLineMark line={line} decision={marked.removal}/>
        (:footnotes, _) => <WholeLineMark line={line} decision={marked.lift}/>
        (:outline, some(piece)) => <OutlineMarks line={line} role={piece.role}/>
        (:hyphens, some(piece)) => <HyphenMarks number={line.number} piece={piece}/>
        (_, some(piece)) => <BreakMarks number={line.number} piece={piece}/>
      }
    </span>
  </div>
}

view FlowedBlock(block: Block) {
  level = block.pieces[0].role.level()

  <p
    class="block is-{block.place.name}"
    class.item={block.pieces[0].opens_item()}
    role={if level is none { none } else { "heading" }}
    aria-level={level}
    dir="auto"
  >
    for index, piece in block.pieces key piece.line {
      <span class.lit={@lit_line == piece.line} on.pointerenter={@lit_line = piece.line}>
        if bench.step == :hyphens {
          parts = block.parts_of(index)
          <mark>{parts.tail}</mark>{parts.middle}<mark>{parts.head}</mark>
        } else {
          {piece.words()}
        }
      </span>
      if piece.ending == :space { " " }
    }
  </p>
}
