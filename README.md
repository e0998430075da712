# Copied Text Reflow

Text that you copy from a PDF arrives with a break after every line, and with page numbers and footnotes in the middle of its sentences. This web page turns it back into flowing text. It takes out running headers and page numbers, moves footnotes to the end, finds the headings, mends broken words, and rebuilds paragraphs and lists. You can reverse any of its decisions with a click. It runs in your browser, and sends nothing anywhere.

## Try it

You need Stet, whose support for web pages is experimental, and Node 22.15 or later. Run this in the project's folder, and open http://127.0.0.1:8080.

    stet run --watch

Paste these lines into the box:

```text
The wall was raised after the flood,1 and the basin was dredged. The
long-term plan is to clear the sediment from the channel, as the sedi-
1 See Hale, History of the Harbour.
Page 1
ment has made it too narrow for the larger boats. That is a long-
term task, and the board will:
• hire a dredger
• mend the lights
Page 2
```

Press **Copy text**, and your clipboard has this:

```text
The wall was raised after the flood,1 and the basin was dredged. The long-term plan is to clear the sediment from the channel, as the sediment has made it too narrow for the larger boats. That is a long-term task, and the board will:

• hire a dredger
• mend the lights

1 See Hale, History of the Harbour.
```

The page numbers are gone, and the footnote is at the end. "Sediment" has lost its hyphen and "long-term" has kept its own, since that's how the text spells each of them elsewhere. To check the decisions before you copy, press **Start the repair**.

## How far you can trust it

These things are proved, for every text and whatever you click:

- The words that are left in the main text keep their order, and every removed line is listed so that you can restore it.
- A compound that the text spells in mid-line only with a hyphen keeps it, unless you drop it.
- List items that are recognized never run together, unless you say that one is no item, and a heading always has a line to itself.

Which lines are headers, page numbers, footnotes or headings is a guess, and so is where a paragraph ends. Those guesses are only tested, and so is what the page shows. They can be wrong, so look over a text that matters. [Limits](#limits) lists the known mistakes, and [What is proved](#what-is-proved) and [What is only tested](#what-is-only-tested) have the detail.

## Words used here

- The *body* is the main text, without its headers, page numbers and footnotes. The *copy* is what you get at the end, as plain text or as Markdown.
- A *turn* is a place where one printed page ends and the next begins. Some PDF readers mark it with an invisible character, the *form feed*. *Overleaf* is just after a turn.
- A *header* is a line that's printed on page after page, at the top or at the foot. A *sighting* is one of the times that a repeated line comes.
- A page's number is a *label* if it's written like "Page 3" or "- 3 -", and *bare* if it's only "3" or "iii". A *count* is a run of numbers that go up.
- A *call* is the mark in the body that points to a footnote, such as the "1" of "flood,1". A footnote's *label* is the same mark at its start. To *lift* a line is to move it from the body to the footnotes.
- A *marker* is the bullet or number that opens a list item. One such as "3." or "(b)" is the item's *label*.
- A line is *full* if the next word wouldn't have fitted on it, and otherwise it *stops short*. A *stop* is the mark that ends a sentence, such as "." or "?".
- The program *guesses* the answer to each decision, and you *flip* a decision to reverse it. A *close call* is a guess that it isn't sure of, and shows in yellow. It has nothing to do with a footnote's call.

## Using it

Paste a text, open a text file, or try the sample. Then step through **Headers**, **Footnotes**, **Outline**, **Hyphens** and **Lines**. Each step shows the copied lines beside the paragraphs that they become, gives the reason for each decision, and marks its close calls. Click a line or a mark to flip it. In the Outline step, a heading has a menu for its level, and the line below it has a mark that adds it to the heading. In the Lines step, a second mark flips the space at a join. It shows when you point at its line or tab to it, and stays if it's a close call or flipped. The last step copies or downloads the result, as plain text or as Markdown with headings and linked footnotes. For plain text that has footnotes, its switch **Footnotes in brackets** writes each one where it's called.

Undo and Redo cover flips, levels and changes to the text. After an edit, flips and levels stay with the lines above and below the part that changed, and the text box's own undo brings back the rest. The work outlasts a reload, and goes when the tab is closed. So do the format and the switch, which Undo and edits leave alone.

## The rules

1. **Body words keep their order.**
2. **Every removed line is listed for restoring.**
3. **A hyphen stays when the same compound appears only hyphenated in the middle of other lines.** Your click on that very hyphen can still drop it.
4. **Separate list items never merge.** The break before an item is locked. What you can flip is whether the line is an item at all. So a sentence that happens to wrap before "4." is left broken, and usually marked as a close call, until you say that it's no item. That outranks a broken word, so "COVID-" / "19. The" stays apart too, as a close call.
5. **Where pages are numbered, no line in mid-page is removed, however it's written,** unless you remove it. This rests on a guess at where pages turn, so it has [limits](#limits).
6. **A heading never shares a line of either copy with other text,** whatever you flip. No choice about headings adds or loses a word.

### Running headers

- Page numbers and form feeds say where pages turn, and the text's start and end count as turns too. A repeated line is a header only if it stands at two or more turns, with no body line between it and the turn, and it's removed only there. If over a third of its sightings are in mid-page, it's a close call. If most are, it stays unless most turns have it.
- A line that stands beside the page number on three pages running, or on three alternate pages, is a header however it starts. So is one that repeats on such pages with the page's number at its end, and that number marks the turn. It's a close call if it reads like a bullet, a note or part of a sentence.
- The chapter's own heading in mid-page stays. So do headings and captions that are only a word and a number, such as "Chapter 2" and "Table 3", unless the very same one is beside three pages' numbers. Under a word that isn't known for headings, as in "Survey 9", the line is a header if it breaks into a sentence and nothing else numbers the pages.
- A passage that comes again, as in a text that's pasted twice, doesn't make its lines headers. A sighting doesn't count if the six lines above it, or below it, are the same as an earlier one's.
- Numbers that count up in mid-page don't mark turns, where the form feeds, a longer count or one with longer pages shows them up.
- A footer such as "Annual Survey 3" numbers the pages just as "Page 3" does, so headings that count up between such footers stay. Where several repeated lines count up and don't make one count, the pages' is the one with the most to show: that it breaks into a sentence, that it comes at even intervals, and that it closes the text. A line breaks into a sentence if the text after it goes on in lower case, and either the line before it has no stop or there's a footnote just above.
- Where nothing else numbers the pages, repeated lines that count up pass for page numbers. If none of them breaks into a sentence, they could be headings or footers. Each removal is then a close call, and so is that of a line which goes for standing beside them. A form feed right below one shows them to be footers.
- Where a text has no page numbers or form feeds, a line is guessed to be a header if it keeps interrupting sentences or comes at even intervals. Every such removal is a close call.

### Page numbers

- Where pages are numbered or have form feeds, a label or a bare number, arabic or roman, is removed only where a page turns. In mid-page a bare number stays, even if it counts up with others or falls in mid-sentence. A label that isn't part of the pages' own count stays, and marks no turn.
- The pages' own labels still go when pages are skipped or the count starts again. One that neither counts on from a neighbor nor stands by a header or an edge is a close call.
- Where nothing counts the pages, every label goes, as a close call unless it's the text's first or last line.
- A label reads as part of the body if it follows "on", "at", "to" or "see", if only a title comes between it and another, as in a list of contents, or if it's in lower case and the pages' own aren't. Such a label needs more evidence to go.
- Where nothing else numbers the pages, bare numbers that count up pass for page numbers. If each is fewer than ten lines from the next, not counting blank lines, and none breaks into a sentence, they may well be a table's, so each removal is a close call. If none counts up, one that breaks into a sentence is removed as a close call.
- The numbers of paragraphs or of a table's rows stay, even beside a turn, if five or more count on over a turn that something else shows, with at least three to every two pages. A form feed shows a turn, and so does a labeled number, or a count of pages that have fifteen lines or more.
- A page has one number. Of two with the same value, it's the one beside a running header or the page's edge, or else the one outside a table. Failing that, it's the one that makes the pages more even, as a close call.

### Footnotes

Three kinds of line never open a footnote, unless you lift them:

- A line of a table of contents, which is one that ends in four or more dots, spaced or not, and then a page's number, arabic or roman. A "…" counts as three dots. Nor is such a line lifted as the rest of a footnote above it.
- A line that opens with one or more asterisks and doesn't go on with a capital, a web address or a word such as "ibid." So a table's note like "* estimated" stays by its table.
- A line that opens with a day and an English month's name, such as "2 March", after a line that leaves its sentence unfinished, a page's number or a form feed. A colon finishes no sentence, and a short name such as "Mar." counts if a figure follows.

Nor is a numbered heading a footnote, or the rest of one, unless you lift it:

- That's a line that opens like "2 Methods" or "12. Methods" (two digits at most), stops short, and has no stop at its end, though it may have a "?". The line above it ends a sentence or stops short, and a new sentence or another heading opens right below it, with no page's number or form feed between. A comma in it makes no difference.
- It takes no call from a real footnote, and doesn't count as the next footnote in showing where the one above it ends. Any doubtful lines between them stay in the body, and that footnote is then a close call.
- Two kinds of line may still be footnotes. One reads as a citation, since it ends like "Hale, p 12", "Hale, 1953" or "Hale (1990)", or in a web address. The other is right below the footnote before it in the count.

A line that nothing calls is lifted only if it opens with a dagger or with a raised number and a space, or if it's numbered and only notes come between it and the foot of the page or a note that's called. In that last case it's a close call.

Entries with a list's markers, such as "[1]", "1." or "1)", that follow one another and count up are lifted together or not at all, and only if every one is called on its page. A list that runs over a page turn is one list. You can still lift any line of it. Numbers in brackets may skip, and the others go up by one.

Where a footnote ends:

- The turn below it may be unmarked. So if the body's sentence was left unfinished, the footnote ends where the text goes on in lower case, after a line of its own that has a stop or stops short.
- A footnote that's called is lifted whole, up to 200 lines, as far as the place where the body's sentence goes on, the next footnote that's called above it, or the foot of the page. That last needs the sentence to go on overleaf, or else a form feed or the pages' numbers to show that no turn was missed. Its paragraphs are joined into one, but its list items stay apart.
- It doesn't run on into a title. Its later paragraphs must come to under fifteen lines, unless the pages' numbers show that no turn was missed, and the body's sentence or the next footnote bears that out. If it opens with a list's marker, such as "1.", it has later paragraphs only if it breaks into a sentence, and it isn't run on at all if the fifteen lines of the body above it have such a marker too.
- A line with the only call to a later footnote on the same page isn't part of the footnote above it, so a second column keeps its text and its footnotes. That line stays in the body, with any doubtful lines between, and the footnote above is a close call if its end doesn't show. If several lines below a footnote seem to call the later one, and none above does, the lowest has the call.
- It ends above a caption, unless you lift that, and the caption opens a paragraph of the body. A caption is a line that opens with "Figure", "Fig." or "Table", a number such as "3", "2.1" or "II", and then a colon or a stop, if the line above it ends a sentence. The word may be in capitals. After an unfinished sentence or a colon, such a line is more of the footnote.
- Where the text can't show the end, the doubtful lines stay in the body, and the footnote is a close call. That's so where a new sentence comes next and nothing marks the turn, or where a full line with no stop could be the last.

### Footnotes in brackets

With the switch on, the plain copy has a footnote at its call, as in "the basin. [Note 1: As they stood in May.]". Both Copy buttons, Download and the last step's flowing text follow it. The Markdown, the totals and the other steps don't, and that includes the text that the Paste step shows.

- **Every footnote is in the copy just once, with all of its words in order. Body words lose nothing but the marks of the calls that were replaced.**
- The call is the one that Markdown links. Its mark goes, and its word stays, with any stops or closing bracket that followed the mark. A mark that stands alone takes the space before it along, so "surveyed [4], as" becomes "surveyed, [Note 4: …] as".
- The label is the footnote's own, in plain digits or as its sign, with no brackets or stop.
- A footnote is the lines that were found together, and any that are joined to them. Its words are as they'd be at the end, with one space between its paragraphs. So a line that you lift goes with it only if it's joined to it.
- A footnote stays at the end, and its call keeps its mark, if:
  - nothing calls it;
  - its call is in a heading, which has its line to itself (rule 6); or
  - a line of it, after the first, opens a list item, which mustn't be run into a sentence (rule 4). If that line is no item, say so in the Lines step.

### Headings

A *title* is a body line of twelve words at most that stops short, and doesn't end in ".", ",", ";" or ":". A line of contents, a caption such as "Table 3", a line that you restored, and one that carries on a sentence, after a full line or a word like "and", are no titles. These titles are headings:

1. One that opens with a section number, such as "2.3" or "2.3.1.", and then a capital. Its level is the number's count of parts, six at most.
2. One that opens like "2 Tides" or "12. Tides" (two digits at most), "Chapter 2", "Part II" or "Appendix A", if a full line or a heading comes next. It's level 1, and a close call.
3. Any other that's no item, opens with a capital, and has no digits, brackets, "=" or "_", if a new paragraph comes next and opens with a full line. It's a close call, one level below the nearest numbered heading above it (six at most), or else level 1. Headings that open as in 1 or 2 are the numbered ones.

- A numbered line stays an item if the item before or after it in its own list is right beside it. That's the one whose number is written alike and is one less or one more. The item before may have several lines, and the item after may follow a short second line. One that's guessed to be a heading doesn't count.
- A heading takes in the next line too, as a close call, if that line would otherwise be joined to it, stops short, and has none of those four endings.
- "Next" and "beside" pass over removed lines and footnotes. A number counts as one of the twelve words. A line that carries on an item is no heading under 3.
- The guesses follow your flips in the other steps, so a break that you make in the Lines step may turn up a heading, and is then locked until you unmake that. Making or unmaking one heading never makes or unmakes another, but the levels under 3 follow what you choose for the numbered ones.
- In the Outline step you can make any body line a heading or unmake one, set its level from 1 to 6, and add the next body line to it or take an added line off. A line that opens an item or a heading can't be added. A new heading's level goes by its number, or else as in 3. An unmade one is what it would be if there were no headings. If you make it again, the level that you set and the lines that you added come back.
- In both copies a heading has a blank line on each side, and keeps its number. In Markdown it opens with a "#" for each level, and a space. Its broken words and footnote calls are treated as a paragraph's are, except with footnotes in brackets.
- A heading is no item, but every other item still is one. The breaks before and after a heading are locked, and the mark at a break inside it takes the next line off. The Outline step doesn't change which lines are removed or lifted, and a removed or lifted line is no heading.

### Hyphens

- A word that's spelled nowhere else goes by the text's *habit*, unless its shape keeps the hyphen anyway, as in "non-European". The habit is two counts of the text's broken words: those that it spells elsewhere only with the hyphen, and those that it spells only solid. If the first are more, the word keeps its hyphen, as a close call. If they're equal, even at zero, it loses it, as a close call. If the solid ones are more, it loses it, and is a close call only if its halves look like a compound's.
- A word counts each time it's broken, and a footnote's call after it is ignored. Figures, addresses and your flips don't count.
- A hyphen beside a digit stays, whatever the text spells, so "3-5" never becomes "35". One in a web or e-mail address stays too, as a close call.
- One beside a stop, a sign or a quote stays and closes up, as in "U.S.-based".
- One that stays before "and" or "or" keeps its space, as in "pre- and postwar", unless the text spells the pair, as in "either-or".

### Spaces

- Wherever two lines are joined, except at a dropped hyphen, you can flip whether a space comes between them. That never joins lines that are apart. Both copies follow it, though Markdown keeps the space after a bullet of its own.
- The guess is a space, except after a dash, a hyphen or a slash that's part of a word, or in a script that has no spaces. After a web address that ends in "/" it's a space unless the next word looks like a path, and it's a close call either way.

### List items

- A line that opens with a bullet or a label is an item. A number with one letter after it, as in "1a." or "(2A)", is a label wherever a number is, and so is a doubled letter in parentheses, such as "(aa)".
- A marker that could be prose counts only within fifteen lines of the one before or after it in its list. Such are "4.1 pay", "1 Pay", "A.1", "1:", "Step 1:", "(a)pay", labels in other scripts such as "б)" and "（1）", and signs such as "−", "§" and "∗".
- A line that opens with "−" and a space is an item near another of its list, whatever comes next. A lone one is prose, and so is "−20", with no space. Under the other signs, as in "§ 12", an item may open with a figure only if another in its list opens with a word.
- Markdown puts its own bullet in place of a plain one. A tick, a circled number or a plus sign stays, and so does a number that Markdown would show as another.
- Word's second bullet is copied as "o". A line that opens with it and goes on in lower case is an item when the body line before it ends in a colon or is part of an item. That follows your flips, but a restored header doesn't end the list. Elsewhere, footnotes included, it's prose, since "o" is a word in Spanish and Portuguese.

## Limits

These are the known mistakes, by topic. Don't count on a close call to point one out, unless its entry says so.

The program can't see type or columns, and has no dictionary but the text itself. Its few lists of words are English. It doesn't rebuild tables, nested lists or interleaved columns.

### Headers that stay

- A header that appears just once needs a click to remove it.
- One that opens with the page's number and ends in a stop or a question mark, such as "2 Hale et al.", is never removed.
- One such as "Chapter 3: Utilities 6" stays if its chapter has it on fewer than three pages. It may then become a heading in the outline.
- Any header stays at a turn whose page number wasn't found, as when that's copied onto the end of another line.
- Footers that never break into a sentence are taken for headings, and stay, if most are within 200 lines of another count that does and they don't carry it on.
- One bare number doesn't show that pages are numbered, so headers are then only guessed.

### Lines that are taken for headers

- A body line that falls beside the page number on three pages is removed, though as a close call if it reads like the body or is common in mid-page. So a footnote such as "1 Ibid.", or the end of a sentence, goes as a close call if it closes three pages running.
- A heading that happens to top a few pages of many is removed.
- Headings that count up may be removed, and footers kept, if no footer breaks into a sentence or there are only two. Those removals are close calls. They may not be if the headings' own numbers lead into the pages' count or carry it on, or if a line of the body counts up in mid-sentence and has as much to show as the footers.

### Page numbers that stay

- Those that are written "[3]", "(3)", "3.", "• 3 •" or "III" stay, and so do roman ones past "xx" and those from 1900 to 2099.
- A first page's bare "1" stays if the other pages have their numbers in a header, and the second page's header may stay with it.
- A page's number may stay if it counts up with a table next to it, or if its page is much shorter than the rest and either it has no header beside it or the numbering starts again there.
- A page's own label may stay if it's on the first or last page and would cut a page of the usual length in two, or if the count skips to it and it reads as part of the body.

### Numbers that are taken for the pages'

- Numbers of the body that pass for the pages', because nothing else numbers them, can hide a header that carries the real ones. A cell that's beside three such numbers is taken for a header.
- A figure on the first or last page that carries on the count, such as a "6" before page 7, is removed unless the other pages' even length shows it up. So may a table's numbers be, if its rows look like pages: fifteen lines tall, or as wide as prose among short pages.
- Paragraphs' numbers may be removed if the pages are under fifteen lines, if the paragraphs are nearly as long as the pages, or if there are fewer than ten and they average fifteen lines. They may too where the pages' numbers have no header, never break into a sentence and come at uneven intervals.
- A label in the body may be removed if it's written just as the pages' own are and fits their count: it has the same number as one near it, or the next, or one that was skipped. Two entries of a list of contents that count on by one look like the labels around a blank page.
- A single label is weighed against bare numbers that count up. Those win if they look like pages', and may then be figures. The label wins if they look like paragraphs', and the pages' real numbers may then stay.

### Footnotes' calls

- Of two words that seem to call one footnote, the lower on the page gets it, and no click moves the link. That may be a word that only looks like a call, such as "400 m²", "Windows3" or a citation's "[1]". In Markdown or with footnotes in brackets, that word loses its number. In brackets the number is still there, as the footnote's label.
- A footnote whose call wasn't found may be linked to such a word on an earlier page, though the Footnotes step says that there's no call.
- A call isn't found if it's beside another or before a dash or a quote, as in "flood,¹,²" (where only the second is), "flood,[1][2]", "flood1—the" and "basin2”", so its footnote doesn't go into brackets.
- A raised number that's copied on a line of its own is neither a call nor a label, so it stays in the text, may break its sentence, and may leave its footnote in the body.

### Footnotes that stay in the body

- One with a heading's shape and place needs a click. That's a short footnote with no stop, or with a "?" for one, that follows a finished sentence and has a new one right below it. Several in a row stay too, such as "1 The flood" and "2 By the county". So may the next in the count, below a footnote that has two paragraphs or a sentence that ends one of its earlier lines.
- On a page with no number, one that has no stop and doesn't read like a citation may be taken for a heading.
- One that opens with a list's marker stays if it has a second paragraph and comes after a finished sentence. One that has a list's marker or no stop may stay if a heading, a caption or another column comes right below it.
- One with a list's marker stays if its number carries on a list that's right beside it, or if its neighbor's call was lost.
- One like "* by the night" needs a click.
- One that reads like a wrapped date, or opens with a figure as "2 42 U.S.C. § 1983." does, stays in the body or is run into the footnote above it.
- In a text with a blank line after every line, one that wraps is lifted only if it's called, and the body's sentence, the next footnote or the pages' numbers show where it ends.

### Lines that are taken for footnotes

- An entry in a table of contents that has no dots is lifted, with no close call, if something on its page seems to call it, as the raised numbers after authors' names do. So may a body line like "* Greater care is needed" be.
- A table's rows, or paragraphs that open with a bare number, may be lifted if citations on their page seem to call them.
- A numbered heading may be lifted if its number seems to be called, and it ends like a citation, as "2 Results, 1953" does, or is right below the footnote before it in the count. So may one that fills its line, wraps after a word like "and", follows a full line that has no stop, or closes its page.
- A list of references is lifted, as close calls, if its page cites every entry. It may be split if an entry is over fifteen lines long, has over five overleaf or has a new paragraph in it, or if its markers aren't a list's, as "[1]Smith" and "1 Smith" aren't.

### Footnotes that end in the wrong place

- A footnote may take lines of the body, with no close call, if its last line is full and they make one paragraph with it down to the text's end, the next turn, a heading or the next column's call. It may too if the body goes on with a capital, and a later paragraph within fifteen lines opens in lower case.
- On a numbered page, up to fourteen lines that end in a stop are taken for the rest of the called footnote above them, even if the call is a false one. They may be a short column that has no footnote of its own, or whose footnote also seems to be called above, as by a "[2]" or "m²" in the first column.
- A caption may be taken for the rest of a footnote that has no stop at its end, such as "1 Hale, p 12". So may one that's written another way, such as "Figure 3 The basin" or "Map 3: The basin".
- A footnote's own sentence that opens like a caption, as "Table 3." may after "cf.", is left in the body with no close call.
- Where the text can't show its end, a footnote that wraps may be cut at its first line, as a close call. If a heading, another column or a caption with no stop comes below it, it may be cut at the first line that ends a sentence, also as a close call.
- A footnote is cut above a line of its own that seems to be the only call to a later footnote, as "m²" may.
- The overleaf half of a long footnote needs a click on each line to lift it.

### Headings in the outline

- A heading is missed if it fills its line, has over twelve words, ends in a stop or a colon, or follows a full line that has no stop.
- One that opens like "2 Tides" or "Chapter 2" is also missed if it wraps to a short line.
- One with no chapter's or section's number is also missed if it has a figure, as "Section 2" and "A.1 Fees" do, is in a script with no capitals, wraps, or is over a list, a short line or another heading.
- In a text of a few short lines, a title may count as full.
- Two numbered headings that count on with nothing between them are taken for items.
- A short item that has no neighbor right beside it may be taken for a heading, such as "4.1 Pay the rent" over a full line of its own, or an entry in a table of contents that has no dots. The same goes for a signature, a table's last cell or a short line that ends in "?" or a closing quote, if a paragraph follows.
- A heading may take in a line of prose that opens in lower case, and so cut its sentence. That happens to a short "pH and salt are highest at the" below "2.1 Spring tides", as a close call.
- Headings with no number are all at one level under their section. A heading takes in a third line only if you add it.

### Broken words

- A compound that appears only once may lose its hyphen in a text that also splits words at syllables, and a split word may keep one in a text that mostly breaks compounds. In a short text, one word can settle the habit.

### Paragraphs and lists

- A paragraph may be broken in mid-sentence beside a very long line, such as Chromium's viewer makes wherever a word was split.
- An item is known only by its marker, so a list is run together if its markers aren't recognized. That's so of "[a]" and "1.)", of "1 pay" and "2 keep", which read like figures, and of "4.1 pay" with no "4.2" near it.
- An initial or "v." that opens a line, as in "J. Hale" or "v. Orwick", is taken for an item, so its sentence stays broken until you say that it's no item.
- A Spanish or Portuguese "o" that opens a line after a colon, or inside an item, is taken for a bullet. A list of lower-case "o" items with no colon or item before it is taken for prose.

### Markdown

- A footnote's items, and whatever follows a break in it, aren't indented, so they read as the body's, and the program counts each as a footnote.
- A label's stop is kept, so "¹) See Hale." becomes "[^1]: ) See Hale."
- A scene break of "* * *" becomes a list item.
- A web address that's in parentheses, or opens with "www.", gets a backslash before a "_" or a "~".

### Editing and speed

- Words that you paste over a line which you removed by hand are removed too, unless you delete that line first.
- Tens of thousands of lines that count up as "¹And", "²And", with no turn, take half a minute or more.

## What is proved

The proofs cover every text and every set of flips. They all have these gaps:

- They take the guesses as given: which lines are headers, footnotes or headings, and which word is a footnote's call.
- They're about how the copies are worked out. What the page draws, saves and hands to the clipboard is only tested.
- They don't rule out a panic. No rule rests on a check at run time.

**Rule 1: order.** A "word" here is whatever stands between spaces or line breaks, hyphens and all.

- Reading the text keeps every word, in order. It only tidies: ligatures, unusual spaces, line separators and unusual hyphens become plain ones, and zero-width spaces go. A soft hyphen becomes a hyphen at the end of a line, where one space may follow it. Any other soft hyphen goes. Tidying can't be flipped (tidying.stet, lines.stet, survey.stet).
- Each line goes to just one of the body, the footnotes and the removed lines, and each of those is in the pasted order. A line that you've removed, restored, lifted or put back goes where you sent it, though removing outranks lifting (repair.stet).
- With "Footnotes in brackets" off, the plain copy is the body's lines and then the footnotes'. Each is written whole, but for a hyphen at its end (repair.stet, pieces.stet).
- A hyphen is dropped only from a broken word, and never beside a digit unless you drop it. Two lines meet with no space only at a broken word, at what's recognized as a dash, a hyphen, a slash or an unspaced script, or where you take the space out (promises.stet).
- The Markdown copy has the body's characters and then the footnotes', in order. An item may lose a plain bullet, and a heading gains a "#" for each level. This doesn't cover spaces, line breaks, hyphens or backslashes. If the text has footnotes, it doesn't cover *mark characters* anywhere in the text either. Those are all plain and raised digits, asterisks, daggers and `[ ] ^ : . )`, so such a text's figures and full stops are only tested (markdown.stet, wording.stet).

**Rule 2: removed lines.** The Headers step's list has every removed line, with the decision that restores it (findings.stet).

**Rule 3: compounds.** A "word" here is a run of letters and digits, in any script, and case doesn't count.

- A word is broken just when one line ends in a word and a hyphen, and the next opens with a word (spelling.stet).
- It keeps its hyphen if the middle of some line has it hyphenated and none has it solid, unless you drop it. In a longer compound the solid form doesn't matter, so "today" doesn't count against "day-to-day" (promises.stet).
- A line's middle is all of it but the halves of broken words at its ends. Those are found from the program's own guess at which line comes next, whatever you flip. Every word in a middle counts, and so does every pair that a hyphen joins, but no part of a word does (survey.stet, spelling.stet).
- If the text's habit is to break compounds, a word that it never spells solid keeps its hyphen, unless you drop it (promises.stet). If the habit's two counts are equal, dropping the hyphen of a word that's spelled nowhere else is a close call (hyphens.stet).

**Rule 4: list items.** Unless you say that it's no item, each of these starts a new line:

- A line that opens with "•", "‣", "·", a geometric shape or one of Word's bullets, or whose first word is a dash, "*", "+" or a label such as "3.", "b)", "(iv)", "(2A)", "[7]" or "(aa)" (item_forms.stet, promises.stet).
- A line with any other marker that the program recognizes. That includes "o" and lower case in the body, after a colon or a line of an item (promises.stet).

Headings don't change that: an item stays one unless it opens a heading, and is never added to one (outline.stet, promises.stet). A first word of two or more plain letters is never a marker by itself (lists.stet). That doesn't cover the markers that count only near another of their list, such as "Step 1:".

**Rule 6: headings.** A heading here is a line that opens one, and the lines that are added to it. Rule 1's proofs cover its words.

- Its lines are joined to each other and to nothing else. A blank line comes between it and any neighbor, with no join to flip. None of its lines is an item or a footnote (promises.stet, repair.stet).
- The plain copy writes those breaks, and each line of the Markdown's body ends as the plain copy's does (pieces.stet, markdown.stet).
- You can make or unmake a heading on any line of the body, and set its level. A line is added to one only if the program guesses so or you add it (promises.stet).
- If there's no heading, every line ends as it would with no Outline step (outline.stet).

**Footnotes.** The program never lifts a line that it recognizes as part of a table of contents. It lifts one that it recognizes as an asterisk and plain prose, like "* estimated", only as the rest of a footnote on the line above. You can still lift either (repair.stet). It lifts a line that it recognizes as a wrapped date only as the rest of a footnote too (layout.stet).

No footnote that the program finds runs on into a line that it recognizes as a caption or a numbered heading. Such a heading opens one only right below the footnote before it in the count (footnotes.stet).

**Footnotes in brackets.**

- Every lifted line is in just one footnote, and joined lines are in the same one. Each footnote is written just once, either after a word of the body or at the end (whole_notes.stet, brackets.stet).
- In brackets, a footnote has its characters in order. This doesn't cover spaces or hyphens, nor backslashes or mark characters on its first line.
- At the end, a footnote's lines are written as with the switch off, though a line break may become a blank line.
- The body is written as with the switch off, but for the words that get a footnote. Such a word may lose the space before it and one run of mark characters, and keeps its letters. That the run is really a call isn't proved (brackets.stet, note_marks.stet).
- No footnote is written in a heading, and one that has an item after its first line stays at the end. So rules 4 and 6 hold in this copy too.

**Flips.**

- A flip reverses the answer that's kept for its own decision, and leaves your other answers alone (decisions.stet).
- Outside a heading, lines are joined only if the program guesses so or you join them, and never where you've made a break. Every join but a dropped hyphen has a space to flip, and the plain copy follows your answer (promises.stet).

## What is only tested

Tests check these things on examples and on generated texts, and [Limits](#limits) says where some of them fail.

- Rule 5, and finding where pages turn. Generated documents have to lose just their margins. Their bodies are full of figures, lines that look like headers, wrapped references to pages, lists of contents, numbered paragraphs, headings that count up, and tables within a page or over a turn.
- Recognizing "o", section numbers, rarer bullets, markers that have lost their space or need company, contents lines, starred prose, wrapped dates, captions, the headings that look like footnotes, and where lines close up. Some proofs above rest on these. So rule 4 is proved only of the items that are recognized.
- Guessing the headings, their levels and their second lines.
- That a line which you add to a heading is taken in, that a heading's marks open its line in Markdown with a space after them, and that a text with every heading unmade is copied as if it had none.
- Where a footnote ends, and that it's a close call if that doesn't show. Typeset reports have to keep their whole body, with or without their pages' numbers.
- That a heading takes no footnote's call, that a line with a later footnote's only call stays in the body, and that a caption opens a paragraph. Typeset papers with headings, columns and captions have to lose just their footnotes.
- That only footnotes are lifted, and that a list of references stays whole. Rule 1's proofs keep the order of whatever is left in the body, but a body line that's taken for a footnote moves to the end.
- That a footnote goes into brackets whenever it can, at the call that Markdown links and with the right label, and that the word loses just its mark. Also which paragraphs are one footnote's, that its spaces and hyphens and the figures and stops of its first line are kept, and that the footnotes which stay at the end keep their order.
- The counting of a text's habit with hyphens. Also that an address keeps its hyphen, that the space after one is a close call, and whether a hyphen that stays has a space after it.
- That a compound keeps its hyphen when a footnote's call follows it, as in "long-term2".
- That the Markdown copy keeps the spaces, hyphens and figures that its claim leaves out, and that its lists, links and escapes are right.
- Whether the guesses about headers, footnotes and breaks are right. Besides examples, generated documents are typeset into pages and have to come back word for word.
- That the copy follows you when you keep or drop a hyphen, join two lines or say that a line is no item, and that a flipped space changes no other guess.
- The totals that each step shows, Undo, and keeping your flips over an edit.

The tests that generate paged documents (any_pages.tests) can draw a text that falls under those limits, so `stet test --for` may meet one. Of the 3.6 million texts that their seeds give, about 160 come out wrong, and 54 of those lose a line of the body. At worst it's one in 2,200, for bare page numbers with no header. That leaves out the tests of headings that count up, and the two of labels in the body. For those two, none of the 524,000 texts with a steady count comes out wrong, but 31 of the 131,000 whose labels skip or start again do, and 30 of those lose a line of the body.

## The code

    stet test           # some tests need Chromium
    stet prove
    stet release        # writes the site to site/dist

site/src/bench.stet is the state, site/src/app.stet and site/src/views/ draw it, and site/src/rules/ has the rules, with no vars or views. A text goes through these stages, each of which has a folder in rules/.

1. **Read the lines** (reading/). tidying.stet makes odd characters plain, and lines.stet splits the text. Every later stage asks prose.stet how a line starts and ends, measures.stet how wide it is, and contents.stet whether it's a line of contents.
2. **Find the pages** (pages/). Start with paging.stet, which gives the order of its passes and explains their files:
   - labels.stet, label_counts.stet and own_labels.stet pick the pages' own labels;
   - number_lines.stet finds the bare numbers;
   - repeats.stet, numbered_headers.stet and false_headers.stet find the lines that come back;
   - likely_turns.stet and body_series.stet set aside the numbers of paragraphs and rows;
   - bare_numbers.stet, header_counts.stet and footers_or_headings.stet pick the numbers that mark turns;
   - counts.stet, surroundings.stet and chains.stet serve all of those;
   - headers.stet then decides which lines to remove.
3. **Find the footnotes** (notes/). footnotes.stet walks each page, as note_pages.stet describes it. note_marks.stet reads calls and labels, and false_notes.stet and dates.stet recognize the body's lines that look like footnotes. note_starts.stet judges whether a line opens one. note_ends.stet judges where it ends, and page_spans.stet tells it whether a turn may have gone unmarked. entries.stet finds the lists that are lifted whole or not at all.
4. **Join the lines** (paragraphs/). flow.stet turns the body's lines, and then the footnotes', into the pieces of pieces.stet. It asks lists.stet and loose_markers.stet about items, breaks.stet about line breaks and spaces, and hyphens.stet about broken words. spelling.stet and words.stet make the text its own dictionary.
5. **Set the headings apart** (outline/). heading_guesses.stet guesses them from the body as it flows with none, heading_numbers.stet reads their numbers, and outline.stet applies the guesses and your choices.
6. **Write the copies** (copies/). markdown.stet writes Markdown and links the calls. whole_notes.stet gathers the lifted lines into footnotes, and brackets.stet puts those at their calls.

The files at the top of rules/ tie the stages together. survey.stet and layout.stet run stages 1 to 3 and build the dictionary, once for each text. decisions.stet holds your flips, and repair.stet applies them, runs stages 4 and 5, and writes the plain copy. findings.stet, rows.stet and tally.stet give the views their lists and totals, and edits.stet carries your flips over an edit.

promises.stet, item_forms.stet, ink.stet, wording.stet and word_lemmas.stet say what the claims mean, and help to prove them. Some of their functions, and some in tidying.stet, look like the code that they check. Keep them apart from it, so that one slip can't change both. For the same reason, the generated tests build their own labels, compounds and pages.

A rule's tests are beside it, so those of hyphens.stet are in hyphens.tests. Files named any_….tests generate their texts, as round_trip.tests does, and those named …_cases.tests hold only texts that several files share. The shared helpers are in rules/helpers.tests, and pages/ has two more of its own, sketches.tests and drawn_pages.tests.

The page uses Stet's look, icons, tabs, toasts, tooltips, shortcuts, uploads, panes, data_table and undo. It leaves diff_view and code_view, since their lines can't hold the buttons that flip a decision. It leaves tree_view for the outline, since a tree's row shows its buttons only when it's pointed at, and a heading's card has to show its reason and its level as the other steps' cards do.
