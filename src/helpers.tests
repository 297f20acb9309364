// What the tests of several modules share.
import ./kind { Kind }
import ./page { Goblin, Page }
import ./span { Span }
import ./typeset

const story: Str = embed "sample.txt"

pub const story_pages: List<Text> = typeset.pages(story)

// A page in which each `(kind, right, wrong)` is planted at the last place that has the right
// words.
pub fn page_with(clean: Str, errors: [(Kind, Str, Str)]) -> Page {
  var page = Page.new(clean)
  for (kind, right, wrong) in errors {
    (before, some(_)) = clean.cut_last_text(right) else panic("the page doesn't have {right}")
    span = Span { start: before.size, end: before.size + right.size }
    expect page.plant(Goblin { kind, span, wrong })
  }

  page
}
