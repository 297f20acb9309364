# Notes

## Open questions about the spec
- **Does "the original text" include the file's line breaks?** A word can only be doubled across a
  line break if the program knows where the lines end, so it sets the prose in lines of its own,
  which changes white space and nothing else. The original is that clean page. The file is never
  written.
- **Which spelling of a name is the right one?** The first on the page, which is never touched.
- **Is a place that already reads as typed one of the "several places"?** No, since the correction
  would change nothing there.

## Rules that must always hold
1. When every planted error is undone, I have the original page back, exactly.
2. No two planted errors overlap.
3. If my correction could apply to several places, I'm asked which, and nothing in the question
   tells me where the error is.
4. If I type the right words for an error, I can catch it. If I don't, I get no credit for it.
5. Every error that I missed lights up at the end, and none does before.
6. The kinds that I overlook come up more often, and no kind ever stops coming up.
