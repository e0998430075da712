# Reviews

## 2027-01-08, of commit e9854f9

### What I tried

- About 45 texts written by hand, 400 manual pages typeset into pages, some licences and plain-text specifications, and about 1,100 generated reports with numbered headings. Most ran through a native build of site/src/rules/. Each bug's first input below was also tried on the page itself, in Chromium.
- 200,000 random texts, most with random flips. None panicked, and the brackets never lost or doubled a letter. Sixty more, with odd Unicode, gave the same three copies in Chromium as natively, and kept their characters in order. I found no proved claim to be false.
- Nineteen shapes of text at about 30,000 lines, none of which took five seconds natively. A book of 749 pages was copied with brackets in Chromium, and came back after a reload. One shape is slow, but I doubt that anyone has it: 5,000 lines that count up as "¹And", "²And", with no page turn, took 35 seconds.
- Undo, full storage, a save that's cut short, files with a BOM, CRLF or bad UTF-8, and 20 random sessions of clicks. I found nothing wrong.

I had no text from a real PDF.

### Bugs, worst first

In the first six, nothing marks the wrong decision as a close call, unless it says so.

**1. Numbered headings in mid-page are removed, where the page's number is in a footer.**

    The board has agreed to rebuild the sea wall over the next six years,
    and has asked the county to pay for half of the cost.
    Phase 1 of the works
    The channel will be dredged from the bar up to the old ferry steps, and
    the spoil will be carried out to sea by barges, which are to be hired
    Annual Survey 1
    from the county at the usual rate. No work will be done at night, or on
    the days of the regatta.
    Phase 2 of the works
    The wall will be raised by a metre along the whole of the north shore,
    and will then be faced with stone from the quarry at Gull Corner, which
    Annual Survey 2
    is to be opened again for the purpose. The footpath will be closed for
    most of the summer.
    Phase 3 of the works
    The lights will be replaced, and the new ones will be seen from the bar
    on all but the worst of nights.
    Annual Survey 3

- Right: only lines 6, 12 and 18 go. The pages are numbered, so rule 5 keeps the headings. README.md excuses such lines only "if nothing else numbers the pages".
- Seen: lines 3, 9 and 15 go too, each with "It comes back where the page turns", and the copy has no headings.

It isn't the short pages. I generated reports with 40 lines to a page, that footer, and eight such headings at uneven intervals. All 200 lost a heading, and 195 lost one with no close call. "Week 3 lesson plan", "Results for year 3", "Day 3: Morning session" and "Minutes of the meeting on 3 March 2021" go in the same way. With "Page 3" or a bare "3" for a footer, none in mid-page was lost.

**2. A line that opens with a date is lifted out of the middle of its sentence.**

    The wall was raised after the flood,1 and the basin was dredged.2 The
    commissioners met at the Ship and agreed to pay for the works on
    2 March 2021, after a long debate.
    The pilots were not asked, and have since complained to the board.
    1. The flood of 1953.
    2. By the county.
    Page 1

- Right: line 3 stays, since body words keep their order, and lines 5 and 6 are lifted, since both are called. That's what happens if they're labeled "1" and "2".
- Seen: line 3 is the only footnote, and lines 5 and 6 stay in the body. The copy has "for the works on The pilots were not asked". With brackets it has "dredged. [Note 2: March 2021, after a long debate.]", and Markdown has "[^1]: March 2021, …", so the date loses its day.

A text needn't have any footnotes for this. "The new basin covers 400 m², and the commissioners agreed to it on", over lines 3, 4 and 7, gives "400 m, [Note 2: March 2021, after a long debate.] and".

**3. A footnote that wraps before a date is cut short, and its rest lands in a sentence of the body.**

    The wall was raised after the flood,1 and the basin was dredged.2 The
    pilots were not asked, and have since complained to the board that
    1 The works were agreed by the commissioners at their meeting on
    2 March 1954, after a long debate.
    2 By the county.
    Page 1
    the channel is now too narrow for the larger boats.
    Page 2

- Right: lines 3 and 4 are footnote 1, and the body has "that the channel is now". That's what happens with "9 March".
- Seen: the body has "complained to the board that 2 March 1954, after a long debate.", and "the channel" opens a new paragraph. Footnote 1 ends at "their meeting on".

**4. A footnote with no call is written at a word on an earlier page.**

    The new basin covers 400 m² and is dredged every spring.1
    1 By the county.
    Page 1
    The rules for dredging are the same in every port of the UK2 and have
    not been changed since the war.
    2 See the Harbours Act.
    Page 2

- Right: the Footnotes step says of line 6 that "no call to it was found", so by README.md it stays at the end, and "400 m²" is left alone.
- Seen: with brackets, "400 m [Note 2: See the Harbours Act.] and", and in Markdown, "400 m[^2]". An area has become a length. Lifting line 6 is a close call, but its reason tells the user that there's no call.

**5. In Markdown, a footnote's later paragraphs and items fall out of it.**

    The wall was raised after the flood,1 and the basin was dredged.
    1 The works had two parts, which were let to different builders:
    • raising the wall by a metre along the whole of the north shore,
    • facing it with stone.
    Page 1

- Right: both items are part of "[^1]". The Footnotes step shows the three lines as one footnote.
- Seen: "[^1]: The works had two parts, which were let to different builders:", and then each item after a blank line, with no indent. In Markdown that ends the footnote, so they're paragraphs of the body. The page also says "3 footnotes lifted out".

The same goes for a citation that wraps before "p. 12," or "J. Cole" (a close call in the Lines step), and for a break that you flip inside a footnote.

**6. A footnote that opens with a figure is run into the one before.**

    The wall was raised after the flood,1 and the basin was dredged.2
    1 See Hale, A History of the Harbour and Its Commissioners, 1990.
    2 42 U.S.C. § 1983.
    Page 1

- Right: two footnotes. Line 3 is called, and is next in turn.
- Seen: "1 footnote lifted out", and with brackets, "flood, [Note 1: See Hale, … 1990. 2 42 U.S.C. § 1983.] and the basin was dredged.2". The source is given for the wrong statement.

**7. Markdown keeps a label's stop.** Paste "The wall was raised after the flood,¹ and the basin was dredged." / "¹) See Hale." / "Page 1". The footnote should be "[^1]: See Hale.", as the brackets have it, and is "[^1]: ) See Hale."

**8. Markdown makes a list item of a scene break.** A line of "* * *" between two paragraphs should stay a divider, as it does in the plain copy. It becomes `- \* \*`, a bullet and two stars.

### For the owner to decide

README.md names the first five as gaps. I tried each, and it can hurt.

1. **Should a false call win over the real one?** The lowest on the page wins. "the flood.² The basin, which now covers some" / "400 m², was dredged" gives "flood.² … 400 m, [Note 2: See Hale.]". A citation "[1]" takes footnote 1 in the same way. It's no close call, and no click moves the link. The body loses the "²" in Markdown too.
2. **Should headings that count up be removed from a text with no page numbers?** Headings like bug 1's go there too, with no close call. README.md warns only of a number that's alone or at the end of its line.
3. **Should "1 Ibid." be taken for a footer?** If it's the last line on three pages running, all three footnotes are removed, as close calls.
4. **Should "[a]" and "1.)" be markers?** Items that open with them are run together, with no close call, though the spec says that items never merge.
5. **Should the overleaf half of a footnote stay in the body?** It does until you lift it, and the brackets then hold half a sentence. The first half is a close call.
6. **Should a heading that happens to top a few pages of many be removed for sure?** It follows README.md's rule. A manual of 91 pages lost "Methods" in that way, and one of 19 pages lost the option "-start".
7. **Should a first page's bare number go?** Where page 1 ends in "1", and the rest in "Annual Survey 2" and so on, the "1" and page 2's header stay in mid-sentence. Over half of the manual pages kept their "1".
8. **Should calls that are side by side, or before a dash or a quote, be found?** In "flood,¹,²" only the second is, and in "flood,[1][2]", "flood1—the" and "basin2”" none is. Those footnotes don't go into brackets.

## 2027-01-08, a second look, of commit 32b0a00

The code is the same as above, so that review's bugs still stand. Those here are new.

### What I tried

- Seven real PDFs, as Chromium's viewer gives their text on Select All: a paper on CRCs, the shared MIME database's specification, and the manuals of bzip2, fontconfig, Libtasn1, Nettle and Valgrind. That's about 26,000 lines. None panicked, and no line in mid-page was removed. I also printed a report with footnotes to a PDF, and copied that back.
- 2,000 generated reports with footnotes that are long, have no stop or are on a page with no number. About 40 styles of page number and header, 50 of list marker, and 30 odd broken words. These ran through a native build of site/src/rules/, and each bug's first input below was also tried on the page, in Chromium.
- The page itself, with a real mouse, keyboard and clipboard, and up to a megabyte of text: jumping from a card to its line, selecting the flowing text by hand, Undo after its button has gone, and editing around a flip. A text too large to save gets a warning. Question 1 is all that I found there.

### Bugs, worst first

In none of these is the wrong decision marked as a close call.

**1. A footnote with no full stop takes the next page's body with it, if its own page has no number.**

    The wall was raised after the flood,1 and the basin was dredged. The
    pilots were not asked, and have since complained to the board that
    1 Hale, History of the Harbour, p 12
    the channel is now too narrow for the larger boats, which have to wait
    outside the bar until the tide has risen.
    Page 2
    The board has not yet answered them, and does not meet again until the
    spring.
    Page 3

- Right: only line 3 is lifted, since body words keep their order. That's what happens if it ends in "p. 12.". A first page often has no number.
- Seen: lines 3 to 5 are footnote 1, and the body has "complained to the board that The board has not yet".

I generated 200 reports with that footnote on an unnumbered first page. In 141, body lines went into the footnote, up to a whole page of 28. In the other 59, the footnote stayed in the body. With the stop, or with the page's number, all 200 were right. Where no page has a number, a footnote that has its stop but fills its line can take the body too.

**2. A long footnote is cut short, and its rest lands in a sentence of the body.**

    The wall was raised after the flood,1 and the basin was dredged. The
    pilots were not asked, and have since complained to the board that
    1 The works were agreed by the commissioners at their meeting in May.
    They were let to a builder from the county town, who had never worked
    on a tidal site before, and who failed within the year. The board then
    took the work into its own hands, and hired the men by the day, at a
    rate that was well above what the farmers were paying at the time, so
    that the harvest was got in late. The whole story is told by Hale, who
    had it from the clerk.
    Page 1
    the channel is now too narrow for the larger boats, which have to wait
    outside the bar until the tide has risen.
    Page 2

- Right: lines 3 to 9 are the footnote, and the body has "that the channel". That's what happens without the footnote's last sentence. README.md excuses only the half of a footnote that's overleaf.
- Seen: only line 3 is lifted. The body has "complained to the board that They were let to a builder", and "the channel" opens a new paragraph.

Of 200 generated footnotes of twelve lines, 35 were cut, and of 200 of eight lines, 8 were. A footnote of two short paragraphs is cut too: in place of lines 3 to 9, put "1 The works were agreed in May." / "Hale gives the date as June, but he is wrong."

**3. In a copy with a blank line after every line, a footnote that wraps isn't lifted.** Paste this, with a blank line after each line:

    The wall was raised after the flood,1 and the basin was dredged. The
    pilots were not asked, and have since complained to the board that
    1 The works were agreed by the commissioners at their meeting in the
    spring, after a long debate.
    Page 1
    the channel is now too narrow for the larger boats, which have to wait
    outside the bar until the tide has risen.
    Page 2

- Right: the same copy as without the blank lines. The page does see through them to join the body's lines.
- Seen: "0 footnotes lifted out", and "complained to the board that 1 The works were agreed".

**4. A paragraph is broken in mid-sentence beside a long line.** Chromium's viewer copies two printed lines as one wherever a word was split between them, so a PDF with split words has many such lines.

    The wall was raised after the flood, and the basin was dredged by Mr
    Hale of the county works. The pilots were not asked, and they have complained to the board that the channel is now too narrow for most of
    the larger boats.

- Right: one paragraph, as it is if line 2 is split at "com-" / "plained".
- Seen: "by Mr" ends a paragraph, and "Hale" opens the next. The Lines step lists no close call.

The paper on CRCs breaks at "Peterson and Brown" / "[PB61] in 1961" and twice more in that paragraph. Libtasn1's introduction breaks in its first sentence, at "Abstract Syntax Notation One" / "(ASN.1, as specified".

**5. Two items merge where one's bullet is "−" and its words open with a figure.**

    The board has agreed to these works, which will take it six years:
    − raising the wall by a metre along the whole of the north shore,
    − 20 new lights, which will be seen from the bar on most nights,
    − dredging the channel.

- Right: three items, by rule 4. README.md says that "−" counts near another of its list, and it does with "twenty" for "20".
- Seen: two items, the first with "north shore, − 20 new lights".

**6. A header that opens with the page's number and ends in a stop is never removed.** Take a paper whose even pages are headed "2 Hale et al.", "4 Hale et al." and so on, and its odd ones "The Sea Wall and Its Builders 3", with two or more lines of prose to a page.

- Right: all the headers go, as they do with "2 Hale and Cole". Many journals head their pages so, and README.md names no such gap.
- Seen: every even page's header stays, as in "the makers have said to 6 Hale et al.", and the sentence's rest opens a new paragraph. With 16 pages of 36 lines, all eight stayed. So do "2 Who Owns the Harbour?" and a footer of "2 Harbour Works Ltd."

**7. Markdown puts backslashes in some web addresses.** Paste "The report is online (https://example.org/sea_wall) for all to read." / "So is https://example.org/tide_table and www.example.org/~hale too." All three addresses should be left alone, as the second is, since a reader that links bare addresses takes a backslash for part of one. The copy has `(https://example.org/sea\_wall)` and `www.example.org/\~hale`. I had no Markdown reader to try the links in.

### For the owner to decide

README.md names 2, 3 and 4 as gaps. Each happened in a real PDF.

1. **Should new words inherit a removal?** Remove a line such as "DRAFT" by hand. In the Paste step, select it and paste "The pilots were not asked." over it. That sentence is left out of the copy, and is listed as a line that you removed. Delete the old line first, and the new one stays. README.md says only that flips stay with the lines above and below a change.
2. **Should a line of contents with no dots be lifted for sure?** The paper on CRCs has raised numbers after its authors' names, and its contents on the same page. With brackets it has "Andrew Kadatch [Note 1: Definition of CRC 2] and Bob Jenkins [Note 2: Related work 3]", with no close call.
3. **Should the end of a sentence be taken for a footer?** That paper loses "data streams in parallel in interleaved manner." from the foot of three pages, which leaves "processing 4 Table 7". The bzip2 manual loses "Possible assignments to bzerror:" three times. All are close calls.
4. **Should a short chapter's header go, when the longer chapters' do?** Nettle's manual loses 90 like "Chapter 7: Reference 12" and keeps nine. Some of those become headings, so "Chapter 4: Example 5" is in the outline.
5. **Should a raised number that's copied on a line of its own count as a call or a label?** Chromium's viewer did that to seven calls and two labels in the report that I printed. Of its 18 footnotes, 10 went into brackets, 5 went to the end, and 3 stayed in the body. The stray numbers stay in the text, and five of them break a sentence into two paragraphs.
6. **Should more kinds of page number be found?** "[3]", "(3)", "3.", "• 3 •", "III" and roman numbers past "xx" all stay in the text, on every page and with no close call. So do pages 1900 to 1903 after pages 1896 to 1899.
