# Goblins in the Proofs

This is a proofreading trainer for the terminal. It plants fresh errors in each page of a clean
text, and you catch them by typing the right words. It learns which kinds slip past you, and gives
you more of those.

## Try it
Build the program, and give it a text so short that it has room for only one error.

    stet build
    echo 'Get a cat.' > tmp/cat.txt
    tmp/main tmp/cat.txt

The page reads "Get cat." Type `get cot`, which is wrong, and press Enter. Then press Ctrl-D to end
the page, and you see what you missed and what you tried:

      1    Get cat.
           ^^^^^^^ missing word: read “Get a cat”
           ....... stet: you typed “get cot”

Press Enter to have the page again. This time type `get a cat` and press Enter, and the screen says
"Caught: missing word." Ctrl-Q quits.

For real practice, name any plain text in UTF-8, or name none to read a short story that's built in.
The next command starts at the story's third page, and remembers your weak spots for next time.
Without `--record`, the program writes nothing, and learns only until you quit.

    tmp/main --page 3 --record tmp/mine.json

## Reading a page
There are nine kinds of error: a word doubled across a line break, a missing word, a lookalike word
(*form* for *from*), a lookalike letter (*rnorning*), transposed letters, a name spelled two ways, a
missing full stop, a missing capital, and a missing quotation mark.

**When you see an error,** type a few words as they should read, and press Enter. You can type in
lower case and without accents. Apostrophes don't matter, except in *it's* and *we're*, and other
punctuation parts words as a space does. A missing word needs just one of its neighbors. If your
words could go in several places, choose one with the arrows and Enter, or go back with Escape.

**A missing mark has to be typed.** The marks are a word's first capital, a full stop and a double
quotation mark, straight or curly. One word is enough, as in `harbour.`, `The` or `late,"`. You can
leave out the marks that the page has, but typing one that it lacks asks for it to be added. Marks
make no difference to catching the other six kinds.

**A false alarm** is a correction that's tried on the page and catches nothing. Its words turn blue
and italic, and at the end they get dots and a note. It counts in your score, but not in your record.

**Press Ctrl-D when you're done,** and the errors that you missed light up. If you have words that
you haven't sent, it warns you, and a second Ctrl-D straight after ends the page without them. Then
`o` shows the original, `r` your record, and Enter the next page. Page Up and Page Down scroll.

**You can strike a miss** that was still good English, such as *bought the milk* for *brought the
milk*. Press `s` while the errors are shown, and choose it with the arrows and Enter. It leaves your
score, and the latest miss of its kind leaves your record. A strike can't be taken back.

**The two kinds that you miss most come up more often,** and the others still come up. A full page,
of 60 words or more, gets both if they fit.

## Limits
- The program is for prose in languages that put spaces between words. Other text isn't refused, but
  a correction may find no place in it. Missing words and lookalike words are English, lookalike
  letters are Latin, and a name needs a capital.
- It knows no grammar, so a planted error can now and then be good English. A name that's also a
  common word, such as *Can* or *More*, can lose its capital the first time that a page gives it.
- Only a blank line ends a paragraph. Paragraphs that are shown only by indents run together, and so
  do lines of verse.
- Where a line of your file ends in a letter and a hyphen, the page's line ends there too, and the
  word on either side gets no error.
- Hyphens and commas part words. For *pas-* and *sengers*, type `pas sengers` or `pas-sengers`, and
  not `passengers`. Likewise `tomorrow` isn't *to-morrow*, and `1000` isn't *1,000*.
- Single quotation marks never go missing, and typing one does nothing. « and » aren't quotation
  marks here either, so typing `"` for one can spoil a catch.
- An ellipsis never goes missing. Only `…` and `...` are the same, so type a spaced ellipsis as the
  page has it.
- A correction that begins or ends on a doubled word, and mends another word, leaves the doubled one
  for a second try.
- A short page has only one to three errors. It gets more of your two worst kinds over many
  sittings, if it has room for them and for one other, but may have neither in any one sitting.
- Errors are five words apart, so a kind whose few places are all next to another's may not come up
  more. On a full page, it may not come up at all while that other kind is one of your two worst.
- The screen looks best at 80 columns by 24 rows or more. A window of under 18 rows cuts off the
  record.

## What's proved
The proofs don't rule out a panic. They start from the pages as they're set, and take as given how a
text is split into words, which marks each word has, and which words are the same or look alike.

**The page**
- Nothing that you do changes the clean page. What you read is that page with just the errors that
  you haven't caught, and with every error undone it's the clean page exactly.
- A page starts with at most six errors, none of them caught.
- No two errors overlap. That's checked as each is planted, and an overlap would be a panic.

**Where a correction goes**
- A place is found wherever the page differs from your words by one misspelled word, one doubled
  word, or one missing *a*, *an*, *of* or *to* that has a typed neighbor and no twin beside it. One
  is also found wherever the page has your words and lacks a mark that you typed.
- When several places are found, you're asked about all of them, in reading order, and none is a
  part of another. The page and your score stay as they were.
- Two pages that read the same offer the same places, wherever their errors are.

**What it catches**
- Only the changes that are listed for one place are judged: the one that you choose, or the only
  one found. An error is caught exactly when one of them undoes it, and your words are the author's
  for up to two on each side. For a missing mark, so must be every mark that you typed on them.
- A wrong or missing word is never caught unless you typed the author's own. A missing mark is never
  caught unless you typed its word with a mark of that kind, and with none that the author's lacks.
- A judged correction that catches nothing is one false alarm, which holds that place and what you
  typed, and the page stands. One that has no place costs nothing, and nor does going back from a
  question.
- False alarms don't affect where a correction goes or what it catches, and a catch never adds,
  removes or rewords one.
- Asking to end the page leaves it open and keeps any unsent words, unless a warning already stands.

**The highlights that the screen is drawn from**
- While you read, just your catches and false alarms are highlighted, and no false alarm is left
  out. In a question, nothing but its places is highlighted. Neither has any notes.
- At the end, every missed error has a highlight on just its own words, struck or not. Each false
  alarm has exactly one blue highlight, with dots and a note, and nothing else has one.
- The original is the clean page, and shows no false alarms.

**The record that's kept while the program runs**
- Finishing a page adds each of its errors once, under its own kind, as caught or missed. The last
  six of each kind are kept.
- Each kind has a weight from 1 to 7, which is higher if you've lately missed it more. A miss never
  lowers it, and a catch never raises it.
- You can strike just the errors that you missed and haven't struck, and only once the page has
  ended. A strike takes out the latest miss of that kind, if there is one, and changes nothing else
  in the record. It never adds or removes a catch or a false alarm.

## What's only tested
Everything else is only tested. These are the main parts.
- Setting a text in pages changes only its white space, and cuts no word that would fit on a line.
- Words and marks are found rightly, and a plain model agrees on which words look alike.
- Each kind of error is planted only where its rules allow, so that the check for an overlap never
  fails. The kinds come up as your record says they should, which is counted over many sittings.
- The search offers just the places that a plain model does (src/locate_model.tests), on every tiny
  page of three different words and on larger ones that are drawn at random. A place's changes lie
  within the words that are shown for it.
- The right words catch a planted error, or all the errors in a longer stretch, within the limits
  above. The proofs don't show that an error changes just the one word that's judged, or that you
  have to type the missing one of a word's two quotation marks.
- Each key passes on the words that you typed, or the place or miss that you chose.
- The screen draws the highlights, the notes, the warnings and the score rightly. Until the end, it
  looks the same as if your misses were the author's words, and then just those light up as missed.
  A false alarm keeps to its words when a catch moves them.
- The record is loaded and saved, with its strikes, and one from an older version still opens. The
  exit codes are right.

As it runs, the program also checks that each error covers whole characters, that a record file has
at most six outcomes of each kind, and that no file is written but the record.

## The code
NOTES.md has the rules that must always hold, and the finer ones that this page leaves out.

| In src/ | What it does |
|-|-|
| typeset, layout, words, span | Sets prose in pages, and finds their lines, words and marks |
| page, kind | Holds a clean page and its errors |
| short_words, misspellings, missing_marks | Proposes the errors of each kind |
| candidate, lookalikes, names | Holds what those three work with |
| sites, planting | Keeps those that a page has room for, and chooses some |
| locate, locate/ | Finds a correction's places from the visible text alone |
| judge, round, false_alarm | Judges a correction, and keeps track of one page's reading |
| record, record_file | Remembers what has slipped past the reader |
| app, view, sheet, record_view, main | Runs the sitting, the screen and the command line |
| proofs/ | Holds what only the proofs use |
| screens/ | Tests the screen by subject, with the player in view.tests |
