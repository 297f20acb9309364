# Goblins in the Proofs

A proofreading trainer for the terminal. It plants fresh errors in each page of any clean text, and
learns which kinds slip past you.

    stet build
    tmp/main                                        # a short story that's built in
    tmp/main book.txt                               # any plain text in UTF-8
    tmp/main book.txt --page 3 --record mine.json   # and remember your weak spots for next time

When you see a mistake, type a few words as they should read, and press Enter. Capitals, accents
and punctuation don't matter, and a missing word needs just one of its neighbors. If the words could
go in several places, choose one with the arrows and Enter. Press Ctrl-D when you're done with the
page, and what you missed lights up:

      4 uncle in the other. The letter said that the lighthouse was quite
      5 quite dry, that the stairs were safer than they looked, and
        ^^^^^ doubled word: read “quite”
      6 that she was to ask for Geoffrey at the harbour. It did not say
      7 who Geoffry was, or how she would know him.
            ^^^^^^^ name spelled two ways: read “Geoffrey”

Then `o` shows the original, `r` your record, and Enter the next page. Page Up and Page Down scroll,
and Ctrl-Q quits. It looks best at 80 columns by 24 rows or more.

There are six kinds of error: a word doubled across a line break, a missing word, a lookalike word
(*form* for *from*), a lookalike letter (*rnorning*), transposed letters, and a name spelled two ways.
The program knows no grammar, so a planted error can now and then still be good English, such as
*now* for *know* where both make sense.

## What's proved
- The page's text is the clean page with just the errors that haven't been caught. With every error
  undone, it's the clean page exactly.
- No two planted errors overlap.
- When the search finds several places for a correction, you're asked about all of them, and the
  page and your score stay as they were. Two pages that read the same offer the same places, wherever
  their errors are.
- The places that you're asked about are in reading order, and none is a part of another.
- Each kind of error has a weight from 1 to 7, which is higher for a kind that you've lately missed
  more. A miss never lowers it, and a catch never raises it.

## What's only tested
- Setting the file in pages changes nothing but white space.
- The search finds the right places. The right words catch an error, and wrong ones don't.
- If you type a missing word with any of its neighbors, you catch it or are offered its place.
- The screen gives no error away before the end, and then lights up all that were missed.
- Errors are drawn by those weights, so the next page has more of what you overlook.
- Loading and saving the record.

## The code
| In src/ | What it does |
|-|-|
| typeset, words, span | Sets prose in pages, and finds its words |
| page, kind | A clean page and its errors |
| sites, lookalikes, names, planting | Lists the errors that a page has room for, and chooses some |
| locate, judge, round | Finds a correction's place from the visible text alone, and then judges it |
| record, record_file | What has slipped past the reader |
| app, view, sheet, record_view, main | The sitting, the screen and the command line |
