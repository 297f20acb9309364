# Goblins in the Proofs

A proofreading trainer for the terminal. It plants fresh errors in each page of any clean text, and
learns which kinds slip past you.

    stet build
    tmp/main                                        # a short story that's built in
    tmp/main book.txt                               # any plain text in UTF-8
    tmp/main book.txt --page 3 --record mine.json   # and remember your weak spots for next time

When you see a mistake, type a few words as they should read, and press Enter. You can type in lower
case with no punctuation, unless it's a mark that's missing (see below). Accents don't matter, and
nor do apostrophes, except in *it's* and *we're*. Other punctuation counts as a space, so *to-day*
is two words. A missing word needs just one of its neighbors. If the words could go in several
places, choose one with the arrows and Enter. Press Ctrl-D when you're done with the page. If you've
typed words and not sent them, it warns you, and a second Ctrl-D straight after ends the page
without them. Then what you missed lights up:

      4 uncle in the other. The letter said that the lighthouse was quite
      5 quite dry, that the stairs were safer than they looked, and
        ^^^^^ doubled word: read “quite”
      6 that she was to ask for Geoffrey at the harbour. It did not say
      7 who Geoffry was, or how she would know him.
            ^^^^^^^ name spelled two ways: read “Geoffrey”

A correction that's tried on the page and catches nothing is a **false alarm**. The words that it
was tried on turn blue and italic at once, and at the end they get dots and a note of their own:

      3 She had a bag of books in one hand and a letter from her
                  ............ stet: you typed “bag of hooks”

Where they include an error that you missed, that lights up over the blue. False alarms are counted
in the score, but can't be struck and aren't saved.

At the end, `o` shows the original, `r` your record, and Enter the next page. Page Up and Page
Down scroll, and Ctrl-Q quits. It looks best at 80 columns by 24 rows or more.

There are nine kinds of error: a word doubled across a line break, a missing word, a lookalike word
(*form* for *from*), a lookalike letter (*rnorning*), transposed letters, a name spelled two ways, a
missing full stop, a missing capital, and a missing quotation mark.

A word's first capital, a full stop and a double quotation mark are **marks**, and a missing one has
to be typed to count. One word is enough, as in `harbour.`, `The` or `late,"`. A full stop belongs
to the word before it, and a quotation mark to the word that it touches. Straight and curly ones are
the same. Leaving a mark out asks for nothing, but typing one that the page lacks asks for it to be
added, so `quarter Past six` is a false alarm. To catch a missing mark, your words have to be the
author's for up to two on each side, and so do any marks that you add to them. Marks make no
difference to catching the other six kinds, and one correction can catch both.

An ellipsis never goes missing, and `…` and `...` are the same, whichever the page has.

Single quotation marks are left alone: they never go missing, and typing one does nothing. A double
one goes only if both of its pair are on the page, in one paragraph. The first time that a page has
a word with a capital, it keeps it, unless it's one of the common English words that the program
knows (in src/names.stet). So a name that's also a common word, such as *Can* or *More*, can lose
its capital.

The program knows no grammar, so a planted error can now and then still be good English, such as
*bought the milk* for *brought the milk*. If you missed one like that, you can **strike** it. Press
`s` while the errors are shown, choose it with the arrows, and press Enter, or Escape to go back. It
stays marked, but leaves your score, and the latest miss of its kind leaves your record, so that it
doesn't steer your next pages. A strike isn't a catch, and can't be taken back. With `--record`, it's
saved at once.

The two kinds that you miss most come up more often, and the others still come up. A page of 60
words or more gets both, if they fit. A shorter one has only one to three errors, so it gets more of
both over many sittings, and may have neither in any one. That takes room on the page: places for
both kinds and for at least one other. Errors are also five words apart, so where a kind's few
places are all next to another's, it may not come up more. On a page of 60 words or more, it may not
come up at all while that other kind is one of your two worst.

The program is for prose in languages that put spaces between words. Other text isn't refused, but a
correction may find no place in it. Verse is set as prose, so its lines are run together.

Where a line of your file ends in a letter and a hyphen, the page's line ends there too, since
nothing can tell whose hyphen it is. The hyphen stays, and no error is planted in the word on either
side. They're still two words when you type them: for *pas-* and *sengers*, type `pas sengers` or
`pas-sengers`, and not `passengers`.

A run of words that's too wide for a line is broken between them, such as at a no-break space or
after a hyphen or a dash. A word is cut only if it's wider than the widest line, of 66 columns.

## What's proved
The proofs don't rule out a panic. They also leave out the keys: that each one passes on the words
that you typed, or the place or miss that you chose, is only tested.

**The page.** These start from the pages as they're set. Setting them is only tested.
- Planting keeps the clean page that it's given, and nothing that you do changes it. A page starts
  with at most six errors, none of them caught.
- The page's text is the clean page with just the errors that haven't been caught. With every error
  undone, it's the clean page exactly.
- No two planted errors overlap. That's checked as each is planted, and an overlap would be a panic.
  That one never comes up is only tested.

**A correction.** These take as given how a text is split into words, which marks each word has,
which spellings count as the same word, and which words look alike.
- A place is found wherever the page differs from your words by one misspelled word, one doubled
  word, or one missing *a*, *an*, *of* or *to* that has a typed neighbor and no twin beside it. One
  is also found wherever the page has your words and lacks a mark that you typed. That the search
  finds the other places that it should, and no more, is only tested.
- When the search finds several places, you're asked about all of them, and the page and your score
  stay as they were. Two pages that read the same offer the same places, wherever their errors are.
- The places that you're asked about are in reading order, and none is a part of another.
- Only the changes that the search lists for one place are judged: the place that you choose, or the
  only one found. That those changes lie within the words shown for that place is only tested.
- An error is caught exactly when one of those changes undoes it, and your words are the author's for
  up to two on each side. For a missing mark, so must be every mark that you typed on those words.
- A wrong or missing word is never caught unless you typed the author's own. A missing mark is never
  caught unless you typed its word with a mark of that kind, and with none that the author's lacks.
  If a word has two quotation marks, it's only tested that you have to type the one that's missing.
- If a judged correction catches nothing, it's one false alarm, which holds that place and what you
  typed, and the page stands. One that has no place costs nothing, and nor does going back from a
  question. A catch never adds or removes a false alarm, or changes what it says you typed.
- Where a correction goes and what it catches depend on the page, your words and your choice of
  place, and not on your false alarms.
- Asking to end the page keeps any words that you haven't sent, and leaves it open, unless a warning
  about them already stands. Showing that warning, and which keys cancel it, is only tested.

**The screen.** These cover the text and the list of highlights that the page is drawn from. Drawing
them, and which shows where two overlap, is only tested.
- While you read, just your false alarms and errors that you've caught are highlighted, and no false
  alarm is left out. In a question, nothing but its places is highlighted. Neither has any notes.
- At the end, every missed error has a highlight on just its own words, struck or not. That it has a
  note, and that no other words light up as missed, is only tested.
- At the end, each false alarm has exactly one blue highlight, with dots and a note, and nothing else
  has one. The note's wording, the score's count, and that the blue keeps to its words after a catch
  are only tested.
- The original is the clean page, and shows no false alarms.

**Learning.** These cover the record that's kept while the program runs. Saving it in a file, and
choosing the next page's errors by its weights, are only tested.
- Finishing a page adds each of its errors to your record once, under its own kind, as caught or
  missed. The last six of each kind are kept.
- Each kind of error has a weight from 1 to 7, which is higher for a kind that you've lately missed
  more. A miss never lowers it, and a catch never raises it.

**Striking.** These cover that same record. What a strike does to the score is only tested.
- The errors that can be struck are just those that you missed and haven't struck, and only once the
  page has ended.
- A strike takes the latest miss of that error's kind out of your record, if there is one, and
  changes nothing else there. It never adds or removes a catch, or a false alarm.

## What's only tested
- Setting the file in pages changes nothing but white space, and cuts no word that would fit on a
  line.
- A line that ends in a letter and a hyphen ends there on the page, and the word on either side gets
  no error, even if they're on two pages.
- Splitting text into words, finding their marks, and ignoring accents and apostrophes.
- Which words look alike is compared with a plain model.
- The search offers just the places that a plain model of its rules does (src/locate_model.tests),
  on every tiny page of three different words, and on larger ones that are drawn at random, with
  marks and without. Typing marks loses none of the places that the bare words find.
- The right words catch a planted error, or all the errors in a longer stretch, and a missing word
  needs only one neighbor. The proofs don't show that a planted error changes just the one word that
  the judge looks at. Corrections of up to three words are compared with writing them into the page
  by hand.
- A stretch that's typed as the author wrote it catches every missing mark in it, however an ellipsis
  is written, and marks make no difference to catching the other kinds.
- Which marks can go missing, and that each such error takes one mark from one word. A quotation
  never loses both of its marks, and a name's first spelling keeps its capital unless it's a common
  word.
- A full page gets at least four errors. They're five words apart, and make no line stick out.
- Through drawn readings, with catches, false alarms and questions, every screen is the same as if
  the missed errors were the author's own words. At the end, just those light up, each with a note.
- A false alarm keeps to its words when an error of any kind is caught. Through drawn readings, the
  score counts just those that have a note, their dots are under their words, and the page, the
  record and the misses that light up are the same as without them.
- In any window that the lines fit, each miss's note is whole, and its carets are under its words.
  Dots are laid out in the same way.
- A full page has the two kinds that you miss most, if it has room, and the rest are drawn by their
  weights. A short page with room for three kinds gets more of both than with an empty record, and
  no kind stops coming up on it. That's counted over many sittings, on stretches of the story.
- The miss that's selected for a strike is in view, and it's the one that's struck.
- The keys, the exit codes, and loading and saving the record, with its strikes. A record from
  before there were missing marks still opens.

## What's checked as it runs
- Each error covers whole characters of its page.
- A record file has at most six outcomes of each kind.
- No file is written but the record, by the limits in package.stet.

## The code
| In src/ | What it does |
|-|-|
| typeset, words, span | Sets prose in pages, and finds its words and their marks |
| page, kind | A clean page and its errors |
| sites, lookalikes, names, quotes, planting | Lists the errors that a page has room for, and chooses some |
| locate, judge, round | Finds a correction's place from the visible text alone, and then judges it |
| false_alarm | Keeps a false alarm to its words as the text changes |
| slip, proofs/ | Terms and lemmas that only the proofs use |
| record, record_file | What has slipped past the reader |
| app, view, sheet, record_view, main | The sitting, the screen and the command line |
