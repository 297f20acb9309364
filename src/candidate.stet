// What each kind's rules propose, before the page's layout has its say.
import ./span { Span }

// An error that would put `wrong` in place of a span of the clean text.
pub data Candidate {
  // The index of the word that it's about.
  word: Size,
  span: Span,
  wrong: Text,
  // The index of another word that has to stay right, or else nothing would show this error.
  partner: Size? = none,
}
