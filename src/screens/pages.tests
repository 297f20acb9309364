// The pages that the tests of several subjects read.
import /src/helpers { page_with }
import /src/page { Page }
import /src/view { frame_after }

// It reads "They went to the / the mill, and lost there way."
pub fn mill_page() -> Page {
  page_with("They went to the\nmill, and lost their way.", [
    (:doubled_word, "the\n", "the\nthe "),
    (:lookalike_word, "their", "there"),
  ])
}

// The screen after these keys on that page.
pub fn screen_after(keys: Str) -> Text { frame_after(mill_page(), keys).text() }

// These both read "Look there.\nLost there way." Only one "there" is wrong in each.
pub fn error_first() -> Page {
  page_with("Look their.\nLost there way.", [(:lookalike_word, "their", "there")])
}

pub fn error_second() -> Page {
  page_with("Look there.\nLost their way.", [(:lookalike_word, "their", "there")])
}

pub fn two_dogs() -> Page { Page.new("It rained on the dog and on the dog next door.") }

// It reads "It rained. the dog barked at the dog next door."
pub fn dog_page() -> Page {
  page_with("It rained. The dog barked at the dog next door.", [(:missing_capital, "The", "the")])
}
