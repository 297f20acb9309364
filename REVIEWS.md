# Reviews

## 2027-01-08, after "Show me my false alarms"
One small bug, and none in showing false alarms.

### What I tried
- The built program in a terminal: false alarms by themselves, after a question and over a missed
  error, 45 notes under one line, odd characters in the text and in pastes, a window of 50 by 12,
  and a text of 22 MB, which opened in under a second.
- The record: cut short, empty, some other JSON, seven outcomes of a kind, reached through a link,
  shared by two sittings, and spoiled during one. Nothing was lost or overwritten.
- Throwaway tests on old, legal and oddly punctuated prose. All 15,084 right corrections of a single
  error could catch it. So could 4,472 longer stretches, but for six that are under the gaps below.
  No catch moved a false alarm off words that it didn't touch.

### Bugs
1. **A name's first spelling can lose its capital after an initial, or after most titles,** if the
   page also has that word in lower case.
   - Input: a file that holds `Capt. Cook told the cook so.` Start it several times, since planting
     is random. `Ask J. Green if it is green.` and `Ask Prof. Young if she is young.` do it too. So
     does `Rose sat; Rose saw a rose.`, where the capital in mid-sentence follows a semicolon.
   - Right answer: the first "Cook", "Green", "Young" and "Rose" keep their capitals. NOTES.md says
     that a name's first spelling is never touched, and that a word is a name if the page gives it a
     capital in the middle of a sentence. The ticket settles that a word that might be a name keeps
     its capital the first time.
   - What it did: it showed `Capt. cook told the cook so.` above the hint "A name's first spelling is
     the right one." Ctrl-D then gave `missing capital: read “Cook”`, and counted a miss. The others
     became `J. green`, `Prof. young` and `rose sat`.

### Known gaps, for the owner to decide
Each follows NOTES.md as it's written. I saw each one.
- A name that only begins sentences isn't protected if it's also a word on the page. `Rose sat. The
  sun rose.` can become `rose sat.`, though README.md says that a word that might be a name keeps its
  capital the first time.
- A right correction that begins on a doubled word leaves that one uncaught if it mends another word
  too. On "went to the / the mill, and soon lost there way", `the mill and soon lost their way`
  catches only "there". Unless the reader tries again, the doubled word is a miss.
- A file that shows its paragraphs by indents alone, with no blank lines, is set as one paragraph,
  so that different speakers' lines run together. Nothing warns of it.
- Chinese text is accepted and gets errors, but a whole clause counts as one word. `天气很好`, which
  was on the page just as typed, was a false alarm on "今天天气很好".
- On a page with no room for errors, such as `oh no!`, `oh go` gets a false alarm's note, but the
  score gives no count. The ticket asks for one note for each that the score counts.

## 2027-01-08, a second review of the same code
Three small bugs, and no lost data or panic. I didn't repeat the trials above.

### What I tried
All of it was in the built program, apart from one throwaway test that counted planted errors.
- What a reader types for punctuation that her keyboard lacks.
- Learning: how often the second-worst kind is planted, on each page of the story and on short texts.
- Setting: hyphens at line ends, long compounds, no-break spaces, and an e-book's invisible
  characters. UTF-16 and Windows-1252 are refused if they aren't valid UTF-8.
- The command line: options in any order, a text through a link or a pipe, a folder, no terminal,
  and a record that's the text itself, a dangling link, or has a field that isn't known.
- The keys: Tab, a click, Ctrl-D in mid-draft, undo after a catch, Ctrl-Z and `fg`, and five pages
  and a strike typed in one burst, which saved just what the screen showed. Small windows, and
  resizing during a question.

### Bugs
1. **A right correction of a missing mark is a false alarm if it has three dots for the page's "…".**
   - Input: a file that holds `“I wonder…” He left.` Start it until the closing quotation mark is
     missing, and type `wonder..."`. Or use `We waited… and waited. We left.`, start it until the
     first capital is missing, and type `We waited... and`.
   - Right answer: a catch. These are the author's words and the missing mark, and three dots are how
     an ellipsis is typed on an ordinary keyboard. NOTES.md's rule 4 promises a catch for a stretch as
     the author wrote it. It does say that a full stop counts even in an ellipsis, but not that the
     two ways to write one differ. Straight and curly quotation marks don't.
   - What it did: "Stet. That isn't what the author wrote", and at the end both a miss and a false
     alarm, with `read “wonder…””` above `stet: you typed “wonder..."”`. Typing `wonder"` or `wonder…"`
     does catch it. Where no mark is missing, `waited... and` is a false alarm too.
2. **On a short page, the second-worst kind comes up less than it did before it was missed.**
   - Input: a file with the story's first two sentences (42 words, as far as "in the other."). Use
     `--record` with a file that holds
     `{"recent":[["transposed_letters",["missed","missed"]],["missing_word",["missed"]]]}`.
     Press Ctrl-D, count the missing words, and repeat with a fresh copy of that record.
   - Right answer: more missing words than with an empty record. NOTES.md's rule 6 says that my two
     worst kinds are sure to come up more than at the start, and the screen's forecast names both.
     Its "if they fit" may excuse a page without one, but not fewer than before.
   - What it did: 243 missing words in 1,000 sittings, against 351 with an empty record. In the
     throwaway test, with four and three misses, pages of 35, 50 and 59 words got 22% to 34% fewer.
     Those of 20, 60 and 100 words got more, as did the story's pages that had room for the kind.
3. **A word can be cut in two at a line's end, and then typing it rightly doesn't catch its error.**
   - Input: `The last ferry to Skerry Point left from the old stone lighthouse.`, with no-break
     spaces (U+00A0) between its words, as text that's copied from a web page or a mail may have.
     Start it until the error is in "light", and type `lighthouse`, and then `stone lighthouse`.
   - Right answer: "lighthouse" is set whole, and either correction catches the error, by rule 4.
   - What it did: it showed "ligbt / house". The first correction had no place, the second was a
     false alarm, and the end gave a miss with `read “light”`. A very long compound is cut too: `It
     was a long-ago-and-never-to-be-forgotten-as-long-as-we-remembered day.` gets "re / membered".

### Known gaps, for the owner to decide
I saw each one.
- A hyphen at the end of a line in the file gets a space after it, so the clean page reads
  "well- known" and "pas- sengers". Those look like errors, but can't be caught.
- Typing `"` for the page's « or » spoils a catch, as the dots do in bug 1. On "so «no» it is",
  `So "no"` is a false alarm, and the capital is a miss.
- In a small window, such as 60 by 15, the record's last kinds are cut off. Shrinking the window
  during a question can leave the selected place out of view.
