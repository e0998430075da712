import ./rules/decisions { Answers }
import ./rules/findings
import ./rules/repair { repair }
import ./rules/survey { Survey }

test "the sample's headers, notes and broken words are found, and its traps are pointed out" {
  survey = Survey(report)
  mended = repair(survey, Answers {})
  expect mended.removed.map(at => at + 1) == [14, 15, 30, 31, 45, 46, 49]
  expect mended.notes.map(piece => piece.line + 1) == [12, 13, 29, 42, 43, 44]
  expect findings.hyphens(mended).map(finding => finding.title).join(", ")
    == "commissioners, report, sediment, bundles, saltmarsh, long-term, lowset, candid, pre- and, moving, upkeep"

  doubts =
    (findings.hyphens(mended) + findings.breaks(mended)).filter(it => it.lead().is_doubtful())
  expect doubts.map(finding => finding.title).has(each("lowset", "4. Neither result proves …"))
}

test "pasted twice, the sample loses the same lines twice, and no others" {
  survey = Survey("{report.trim()}\n{report}")
  expect repair(survey, Answers {}).removed.map(at => at + 1)
    == [14, 15, 30, 31, 45, 46, 49, 63, 64, 79, 80, 94, 95, 98]
}
