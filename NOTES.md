# Notes

## Rules that must always hold
1. When every planted error is undone, I have the original page back, exactly, with the author's own
   straight or curly quotation marks.
2. No two planted errors overlap.
3. If my correction could apply to several places, I'm asked which. Whether I'm asked, and what I'm
   offered, never tells me where an error is, or where a mark is missing. A *mark* is a word's first
   capital, a full stop or a double quotation mark.
4. If I type the right words for an error, I can catch it. If I don't, I get no credit for it. If I
   type a missing word with one or more of its right neighbors, on either side or both, I catch it,
   or its place is among those that I'm asked about. Typing a stretch just as the author wrote it,
   or with "..." for "…" or the other way around, catches every missing mark in it, and I never get
   credit for a mark that I didn't type. The rules about corrections are for languages that put
   spaces between words.
5. Every error that I missed lights up at the end, on its own words, struck or not, and none does
   before.
6. The kinds that I overlook come up more often, and no kind ever stops coming up. Only my two worst
   are sure to come up more than at the start. A full page always keeps its drills. README.md gives the
   limits for a page with little room.
7. A strike removes at most one miss from my record, of that error's own kind, and never adds or
   removes a catch.
8. Each error can be struck only once, and only after the page has ended, so striking never tells me
   where an error is while I'm reading.
9. There's exactly one note for each false alarm that the score counts, and none for a correction
   that caught something or cost nothing.
10. Showing false alarms changes nothing about where a correction goes, what it catches, or my
    record.
11. Setting my text changes only its white space, and never cuts a word that would fit on a line.

## Other rules
- The original is the clean page as the program sets it, in lines of its own. The text's file is
  never written.
- A run without plain spaces may be broken if it's wider than 56 columns, which is the least room that
  a line has. The break is at other white space, which is dropped, or else after a hyphen or a dash,
  or else at other punctuation between two words. Opening punctuation goes with its word.
- A word of up to 66 columns is whole, even if its punctuation or its paragraph's indent then has to
  be on another line.
- A name's first spelling on the page is the right one, and is never touched, unless it's taken for a
  common word.
- A place that already has my words isn't offered, unless it lacks a mark that I typed.
- It learns from one sitting to the next only with `--record FILE`. Otherwise it writes nothing, and
  learns within the sitting.
- It avoids the common cases where a change is still good English ("had had", "all the"). One that
  gets through counts as an error like any other, unless I strike it. A repair that's good English
  but not the author's is a false alarm.
- The author's hyphens and numbers stand, so "tomorrow" for "to-morrow" and "1000" for "1,000" are
  wrong words.
- A hyphen that ends a line after a letter may be the keyboard's, a printer's, a no-break one or a
  soft one. The word on either side gets no error, even across the end of a paragraph or a page, or
  where it's the program that ended the line there. No word goes missing next to one of those two,
  since it would light up with it.
- Only a blank line ends a paragraph. A page has 13 lines, and the last may have up to 16. The first
  page follows the last.
- A page gets 4 to 6 errors, at least five words apart, and fewer if it's short or has little room.
  Their number isn't shown until the end.
- No error makes a line wider than a clean one can be, and no line is made wider by two.
- No word goes missing beside its twin, or is doubled in front of it, as in "spoke to to get". Nor
  is one doubled that's there three times running.
- Missing words and lookalike words are English, lookalike letters are Latin, and a name needs a
  capital. Words are doubled and letters transposed in any language that puts spaces between its
  words. Without spaces, a whole clause counts as one word, as far as the end of its line.
- A full stop goes missing only from straight after a lower-case word of two letters or more. Only
  white space follows it, and then a word whose only capital is its first letter, and which the clean
  page also has in lower case.
- A capital goes missing only from a word that has no other. The word begins a paragraph, follows a
  full stop and white space, or is a name that the page has already given. A single or double opening
  quotation mark may come before it. An ellipsis isn't enough, since a sentence may run on after one.
- The first time that a page has a word with a capital, it's taken for a name, unless it's one of the
  common English words that the program knows, or a contraction of one. With an accent it's another
  word. Even a common word is a name if it's an initial, or if the page gives it a capital in the
  middle of a sentence.
- A double quotation mark goes missing only if its partner is on the page and in its paragraph, and
  then the partner stays. Each has to touch a word. It stays if two words would run together without
  it, or if its word has another on that side.
- A missing quotation mark lights up on its word, with any punctuation that stood between them.
- A full stop is a mark of the word before it, even in an ellipsis or a number. A quotation mark opens
  or closes the word that it touches, perhaps across other punctuation. If it touches two, it closes
  the first, unless only the second is right beside it. One that touches no word counts for nothing.
- "…" is the same as three full stops, on the page and in what I type, so either catches a missing
  full stop. The original keeps the author's own.
- A correction goes to the places that need the fewest changes of words, and if it's already on the
  page, to those that need just one. One that has no place costs nothing.
- Respelling, adding or removing a word is one change, and replacing it with an unlike one is two.
  Words are alike if they're one slip apart, or two if both have four letters or more. One typed
  word may make one change, up to four may make two, and more may make three.
- A word is only taken out between two typed ones, or after the last if it's the same word and
  nothing else changes.
- A correction of two or more words may begin or end with a word that can go missing (a, an, of, to).
  Wherever the rest of it is on the page, putting that word in is one change, even if the typed words
  also stand elsewhere. Other words are only put in between two typed ones.
- A long correction also goes to any place where it would undo errors that could have been planted
  together, however many changes that takes, and even if another place is closer. It doesn't take
  out a copy of its first or last word along with them, since I may not have seen that.
- A correction also goes to every place that has my words and lacks a mark that I typed, however many
  it lacks. Such a place is only joined to another that covers all of its words.
- Places are offered in reading order. Two ways to fit a correction are one place if they change the
  same words, counting from each one's first change to its last, or if one covers all of the other's
  words. One that's covered by two places is part of both.
- A correction catches an error if it's right there and for up to two typed words on each side. A
  missing word has to go between its neighbors, and not over one. Either copy of a doubled word may
  go. If the correction fits its place in several ways, one that's right is enough.
- A missing mark is caught if I add it to its word, my words are the author's for up to two on each
  side, and so is every mark that I add to those words. Marks make no difference to catching any other
  kind. A correction that catches anything is no false alarm.
- Any other correction is a false alarm, which is counted, leaves the page alone, and doesn't say
  whether an error is near. False alarms don't affect what's planted.
- A false alarm's words are those of the place where it was judged, as a question would show them.
  They're blue and italic from then on, except in a question and in the original. Blue goes over a
  catch's green, but a missed error's own words light up over the blue, by rule 5.
- The blue keeps to its words as I catch errors. A word that's respelled stays blue, and a doubled
  word stays blue if either copy was. A word or a mark that comes back is blue only if it's between
  two of the false alarm's words.
- At the end, each false alarm has its own row of dots and a note with all that I typed, trimmed of
  white space at each end. That's so even on a page with no errors, whose score gives no counts.
  False alarms can't be struck and aren't saved, and the next page starts with none.
- Any other key or a paste cancels Ctrl-D's warning about unsent words, and the mouse doesn't. Words
  that found no place, or that I took back from a question, count as unsent.
- A note's carets are under its error's own words, or a doubled word's second copy. The note goes
  beside them, or else on a row of its own, so I may have to scroll. A line that's too wide for the
  window wraps, and its notes follow it with one caret at the margin.
- A false alarm's dots and note are laid out in the same way, under the last line's part of its
  words, without a paragraph's indent. A line's misses come first, and then its false alarms, each
  in reading order.
- The last six errors of each kind are remembered, and its weight is 1 plus the misses among them.
  Of the kinds that a page has room for, the two that are missed most are drilled. A tie is settled
  by chance. A full page, of 60 words or more, gets the worst twice and the next once, if they fit,
  and the rest are drawn by weight.
- On a shorter page, each error has an equal chance to be the worst kind, to be the next if there is
  one, or to be drawn by weight. So no one such page is sure to have either.
- A page counts once it's finished, and is saved then. One that's left unfinished doesn't count.
- I can strike a missed error while the errors are shown, and not from the original or my record.
  The choice starts at the first that's left, and wraps around. A caught error can't be struck.
- A struck error leaves the score, and false alarms stay. The latest miss of its kind, if there is
  one, leaves my record. It doesn't become a catch, and no older outcome comes back.
- A strike is saved at once, by the same rule, in what the file holds then. If its page wasn't saved,
  it leaves the file alone.
- A record file that can't be understood is refused and left alone. If a save fails later, the
  screen says so until I turn the page, and the reading goes on, without that page or strike in the
  file. A strike that failed isn't tried again, and doesn't stop the next one from being saved.
- It exits with 0 after Ctrl-Q, 130 after Ctrl-C, 2 for a wrong option, and 1 if the text, the record
  or the terminal can't be used, or a page or a strike wasn't saved.
