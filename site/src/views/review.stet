// The panel beside the galley, which says what a step did and lists its decisions.
import icons { Icon }
import ../bench { Step }
import ../rules/findings { Finding }
import ./galley
import ./marks { LevelPicker }
import ./wording

const pixels_a_level = 12

pub view Review(step: Step) {
  var shows_only_notable = false
  live found = findings_for(step)
  live notable = @found.filter(finding => finding.is_notable())
  live can_filter = 0 < @notable.size < @found.size
  live shown = if @can_filter and @shows_only_notable { @notable } else { @found }

  <section class="review" aria-label="Decisions">
    <div class="scrolling" key={step} tabindex="-1">
      <h2>{step.title}</h2>
      <p class="summary" role="status">{wording.summary(step, bench.counts)}</p>
      <p class="muted advice">{wording.advice(step)}</p>
      if step == :headers { <HeaderGroups/> }
      if @can_filter {
        <label>
          <input type="checkbox" role="switch" checked={edit @shows_only_notable}/>
          "Only close calls and flips"
        </label>
      }
      if @found.is_empty() { <p class="empty">{wording.nothing_found(step)}</p> }
      <ul class="findings">
        for finding in @shown key finding.decisions[0].question row_height 96 {
          <FindingCard finding={finding}/>
        }
      </ul>
    </div>
    <BackAndNext step={step}/>
  </section>
}

pub view CloseCalls(step: Step) {
  live count = findings_for(step).count(finding => finding.is_doubtful())

  if @count > 0 {
    <span class="badge close-call">{@count.with_noun("close call", "close calls")}</span>
  }
}

fn findings_for(step: Step) -> List<Finding> {
  match step {
    :headers => findings.removals(bench.surveyed, bench.answers)
    :footnotes => findings.notes(bench.surveyed, bench.answers, bench.repaired)
    :outline => findings.outline(bench.repaired)
    :hyphens => findings.hyphens(bench.repaired)
    :lines => findings.breaks(bench.repaired)
    :paste | :result => []
  }
}

view HeaderGroups() {
  live groups = findings.header_groups(bench.surveyed, bench.answers)

  <ul class="groups">
    for group in @groups key group.line {
      verb = "{wording.flip_verb(group.lead())} all {group.decisions.size}"
      <li>
        <span>{group.title}</span>
        <button
          class="small"
          aria-label="{verb}: {group.title}"
          on.click={bench.flip(group.to_flip())}
        >
          {verb}
        </button>
      </li>
    }
  </ul>
}

view FindingCard(finding: Finding) {
  decision = finding.lead()
  number = bench.surveyed.lines.get(finding.line)?.number else return

  <li
    class="finding"
    style.margin-inline-start="{((finding.rank?.level else 1) - 1) * pixels_a_level}px"
  >
    <button
      class="plain title"
      aria-label="Show line {number}: {finding.title}"
      on.click={galley.show_line(finding.line)}
    >
      {finding.title}
    </button>
    <button
      class="small"
      aria-label="{wording.flip_verb(decision)} (line {number})"
      on.click={bench.flip(finding.to_flip())}
    >
      {wording.flip_verb(decision)}
    </button>
    <p class="verdict">
      <span class="outcome">
        "Line {number} · " <b>{wording.outcome(decision.question, decision.is_yes)}</b>
      </span>
      if finding.is_flipped() { <span class="badge">"your flip"</span> }
      if finding.is_doubtful() { <span class="badge close-call">"close call"</span> }
    </p>
    if not decision.is_flipped() { <p class="why">{decision.guess.why}</p> }
    if finding.additions.first_where(it => it.is_doubtful()) is some(addition) {
      <p class="why">{addition.guess.why}</p>
    }
    if finding.rank is some(rank) {
      <div class="row heading-tools">
        <LevelPicker aria-label="Level (line {number})" rank={rank}/>
        if finding.additions.last_where(it => it.is_yes) is some(added) {
          <button
            class="small ghost"
            aria-label="Take off last line (line {number})"
            on.click={bench.flip([added])}
          >
            "Take off last line"
          </button>
        }
        if finding.additions.last_where(it => not it.is_yes) is some(next) {
          <button
            class="small ghost"
            aria-label="Add next line (line {number})"
            on.click={bench.flip([next])}
          >
            "Add next line"
          </button>
        }
      </div>
    }
  </li>
}

view BackAndNext(step: Step) {
  (back, next) = (Step.all[Int(step) - 1], Step.all[Int(step) + 1])

  <footer class="row">
    <button class="ghost" on.click={bench.go_to(back)}>
      <Icon name={icons.arrow_left}/>"Back"
    </button>
    <button class="primary end" on.click={bench.go_to(next)}>
      "Next: {next.label}"<Icon name={icons.arrow_right}/>
    </button>
  </footer>
}
