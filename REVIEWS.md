# Reviews

## 2027-01-08, after "Show me my false alarms"
One small bug, and none in showing false alarms.

### What I tried
- The built program in a terminal: false alarms by themselves, after a question and over a missed
  error, 45 notes under one line, odd characters in the text and in pastes, a window of 50 by 12,
  and a text of 22 MB, which opened in under a second.
- The record: cut short, empty, some other JSON, seven outcomes of a kind, reached through a link,
  shared by two sittings, and spoiled during one. Nothing was lost or overwritten.
- Throwaway tests on old, legal and oddly punctuated prose. All 15,084 right corrections of a single
  error could catch it. So could 4,472 longer stretches, but for six that are under the gaps below.
  No catch moved a false alarm off words that it didn't touch.

### Bugs
1. **A name's first spelling can lose its capital after an initial, or after most titles,** if the
   page also has that word in lower case.
   - Input: a file that holds `Capt. Cook told the cook so.` Start it several times, since planting
     is random. `Ask J. Green if it is green.` and `Ask Prof. Young if she is young.` do it too. So
     does `Rose sat; Rose saw a rose.`, where the capital in mid-sentence follows a semicolon.
   - Right answer: the first "Cook", "Green", "Young" and "Rose" keep their capitals. NOTES.md says
     that a name's first spelling is never touched, and that a word is a name if the page gives it a
     capital in the middle of a sentence. The ticket settles that a word that might be a name keeps
     its capital the first time.
   - What it did: it showed `Capt. cook told the cook so.` above the hint "A name's first spelling is
     the right one." Ctrl-D then gave `missing capital: read “Cook”`, and counted a miss. The others
     became `J. green`, `Prof. young` and `rose sat`.

### Known gaps, for the owner to decide
Each follows NOTES.md as it's written. I saw each one.
- A name that only begins sentences isn't protected if it's also a word on the page. `Rose sat. The
  sun rose.` can become `rose sat.`, though README.md says that a word that might be a name keeps its
  capital the first time.
- A right correction that begins on a doubled word leaves that one uncaught if it mends another word
  too. On "went to the / the mill, and soon lost there way", `the mill and soon lost their way`
  catches only "there". Unless the reader tries again, the doubled word is a miss.
- A file that shows its paragraphs by indents alone, with no blank lines, is set as one paragraph,
  so that different speakers' lines run together. Nothing warns of it.
- Chinese text is accepted and gets errors, but a whole clause counts as one word. `天气很好`, which
  was on the page just as typed, was a false alarm on "今天天气很好".
- On a page with no room for errors, such as `oh no!`, `oh go` gets a false alarm's note, but the
  score gives no count. The ticket asks for one note for each that the score counts.
