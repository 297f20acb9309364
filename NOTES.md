# Notes

## Rules that must always hold
1. The original is my text with only its white space changed, and no word cut that would fit on a
   line. Undoing every planted error gives it back exactly, with the author's own punctuation.
2. No two planted errors overlap.
3. If my correction could apply to several places, I'm asked which. Whether I'm asked, and what I'm
   offered, never tells me where an error is, or where a mark is missing.
4. If I type the right words for an error, I can catch it, and I get no credit for a word or a mark
   that I didn't type. A missing word needs one or more of its neighbors, on either side or both. A
   stretch that's typed as the author wrote it, or with "..." for "…" or the other way around,
   catches every missing mark in it. This is for languages that put spaces between words.
5. Every error that I missed lights up at the end, on its own words, struck or not, and none does
   before.
6. The kinds that I overlook come up more often, and no kind ever stops coming up, within the limits
   that README.md gives. Only my two worst are sure to come up more than at the start, and a full
   page always keeps its drills.
7. An error can be struck only once, and only after the page has ended. A strike removes at most one
   miss from my record, of that error's own kind, and never adds or removes a catch.
8. Each false alarm that the score counts has exactly one note, and a correction that caught
   something or cost nothing has none. False alarms change nothing about where a correction goes,
   what it catches, my record or what's planted.

## Other rules
These are the ones that neither SPEC.md nor README.md gives.

### Setting the text
- A page has 13 lines, and the last may have up to 16. The first page follows the last.
- A run without plain spaces may be broken if it's wider than 56 columns: at other white space, which
  is dropped, or else after a hyphen or a dash, or else at other punctuation between two words.
  Opening punctuation goes with its word. A word of up to 66 columns is whole, even if its
  punctuation or its paragraph's indent then has to be on another line.
- A full stop is a mark of the word before it, even in an ellipsis or a number. A quotation mark
  opens or closes the word that it touches, perhaps across other punctuation. If it touches two, it
  closes the first, unless only the second is right beside it. One that touches none doesn't count.

### Planting
- A full page gets 4 to 6 errors, if it has room. Their number isn't shown until the end. No error
  makes a line wider than a clean one can be, and no line is made wider by two.
- Of the kinds that a page has room for, the two that I miss most are drilled, with a tie settled by
  chance. A full page gets the worst twice and the next once, and the rest are drawn by weight,
  which is 1 plus a kind's remembered misses. On a short page, each error has an equal chance to be
  the worst kind, to be the next if there is one, or to be drawn by weight.
- The common cases where a change is still good English, such as "had had" and "all the", are
  avoided. No word goes missing beside its twin, or is doubled in front of it or where it's there
  three times running.
- Words are doubled and letters transposed in any language. Without spaces, a whole clause counts as
  one word, as far as the end of its line.
- A hyphen that ends a line may be the keyboard's, a printer's, a no-break one or a soft one. It
  spares the word on either side even across the end of a paragraph or a page, or where it's the
  program that ended the line, though not if it stands alone on a page's first line. No word goes
  missing next to one of those two.
- A name's first spelling on the page is the right one, and is never touched. The first time that a
  page has a word with a capital, it's taken for a name, unless it's one of the common words in
  src/names.stet or a contraction of one. With an accent it's another word. Even a common word is a
  name if it's an initial, or if the page gives it a capital in the middle of a sentence.
- A capital goes missing only from a word that has no other. The word begins a paragraph, follows a
  full stop and white space, or is a name that the page has already given. A single or double opening
  quotation mark may come before it. An ellipsis isn't enough, since a sentence may run on after one.
- A full stop goes missing only from straight after a lower-case word of two letters or more. Only
  white space follows it, and then a word whose only capital is its first letter, and which the clean
  page also has in lower case.
- A double quotation mark goes missing only if its partner is on the page and in its paragraph, and
  then the partner stays. Each has to touch a word. It stays if two words would run together without
  it, or if its word has another on that side.

### Corrections
- A correction goes to the places that need the fewest changes of words, and if it's already on the
  page, to those that need just one. A place that already has my words is offered just if it lacks a
  mark that I typed, however many it lacks.
- Respelling, adding or removing a word is one change, and replacing it with an unlike one is two.
  Words are alike if they're one slip apart, or two if both have four letters or more. One typed
  word may make one change, up to four may make two, and more may make three.
- A word is only taken out or put in between two typed ones, with two exceptions. A copy of the last
  typed word may go from after it, if nothing else changes. And a correction of two or more words may
  begin or end with a word that can go missing (a, an, of, to), which is one change wherever the rest
  is on the page, even if the typed words also stand elsewhere.
- A long correction also goes to any place where it would undo errors that could have been planted
  together, however many changes that takes, and even if another place is closer.
- Two ways to fit a correction are one place if they change the same words, counting from each one's
  first change to its last, or if one covers all of the other's words. One that's covered by two
  places is part of both. Marks change no words here.
- A missing word has to go between its neighbors, and not over one. Either copy of a doubled word may
  go. If a correction fits its place in several ways, one that's right is enough. It can catch
  several errors at once, of any kinds, and an ellipsis catches a missing full stop.
- A repair that's good English but not the author's is a false alarm. The reply to a false alarm
  doesn't say whether an error is near.
- Words that found no place, or that I took back from a question, stay to be added to, and count as
  unsent. Any other key or a paste cancels Ctrl-D's warning about them, and the mouse doesn't.

### The screen
- A false alarm's words are those of the place where it was judged. Their blue goes over a catch's
  green, and a missed error lights up over the blue. The next page starts with none.
- The blue keeps to its words as I catch errors. A word that's respelled stays blue, and a doubled
  word stays blue if either copy was. A word or a mark that comes back is blue only if it's between
  two of the false alarm's words.
- A miss's carets are under its own words, or a doubled word's second copy. A missing quotation mark
  takes in its word and any punctuation that stood between them. A false alarm's dots are under the
  last line's part of its words, without a paragraph's indent, and its note has all that I typed,
  trimmed at each end. That's so even on a page with no errors, whose score gives no counts.
- A note goes beside its carets or dots, or else on a row of its own. A line's misses come first, and
  then its false alarms, each in reading order. A line that's too wide for the window wraps, and its
  notes follow it with one caret or dot at the margin.
- The choice of a miss to strike starts at the first that's left, and wraps around. Escape goes back.

### The record and the exit code
- A page counts once it's finished, and is saved then. One that's left unfinished doesn't count.
- A strike is saved at once, in what the file holds then, unless its page wasn't saved. No older
  outcome comes back in its place.
- A record file that can't be understood is refused and left alone. If a save fails later, the
  screen says so until I turn the page, and the reading goes on, without that page or strike in the
  file. A strike that failed isn't tried again, and doesn't stop the next one from being saved.
- It exits with 0 after Ctrl-Q, 130 after Ctrl-C, 2 for a wrong option, and 1 if the text, the record
  or the terminal can't be used, or a page or a strike wasn't saved.
