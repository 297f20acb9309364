import random
import ./helpers { sites_on, story_pages }
import ./page { Page }
import ./typeset

// The text with each error of this kind that it has room for.
fn variants(kind: Kind, clean: Str) -> List<Text> {
  sites_on(kind, clean).map(site => {
    var planted = Page.new(clean)
    expect planted.plant(site.goblin)
    planted.text()
  })
}

test "a word is doubled only across a line break" {
  expect variants(:doubled_word, "We went to the\nold mill today")
    == ["We went to the\nthe old mill today", "We went to the old\nold mill today"]
}

test "no word is doubled across punctuation or a paragraph, or where that's good English" {
  expect variants(
    :doubled_word,
    each("So be it,\nhe said", "So be it\n   he said", "If she had\nwandered off"),
  ).is_empty()
}

test "no word is doubled in front of its twin" {
  expect variants(:doubled_word, "I spoke to\nto get it") == ["I spoke to to\nto get it"]
  expect variants(:doubled_word, "I SPOKE\nto to get it").is_empty()
}

test "a word that's there three times running isn't doubled" {
  expect variants(:doubled_word, "SHE ha ha ha\nLAUGHED").is_empty()
}

test "a small word is left out, unless the sentence can do without it" {
  expect variants(:missing_word, "All of the cups of tea") == ["All of the cups tea"]
  expect variants(:missing_word, each("to be", "had a few", "what it led to. Then")).is_empty()
}

test "no word is left out from beside its twin, or from between twins" {
  expect variants(:missing_word, each("the man I spoke to to get it", "face to face")).is_empty()
}

test "letters are swapped inside a plain word, if that makes a difference" {
  expect variants(:transposed_letters, "Paris has good bread, 1984")
    == ["Paris has good berad, 1984", "Paris has good braed, 1984"]
  expect variants(:transposed_letters, "créer") == ["cérer"]
}

test "a lookalike word has the page's style of apostrophe" {
  expect variants(:lookalike_word, "I’m your man") == ["I’m you’re man"]
  expect variants(:lookalike_word, "I'm your man") == ["I'm you're man"]
}

test "a letter is misread only in a longer plain word" {
  expect variants(:lookalike_letter, "Emma met a goat at a farm") == ["Emma met a goat at a farrn"]
}

test "a name is spelled a second way" {
  expect variants(:respelled_name, "Ask Ann, as Ann knows") == ["Ask Ann, as An knows"]
}

test "no error makes its line stick out" {
  fits = "X".repeat(62)
  expect variants(:doubled_word, "Go to the\n{fits}") == ["Go to the\nthe {fits}"]
  expect variants(:doubled_word, each("Go to the\n{fits}X", "{fits}X\nthe End")).is_empty()
}

test "letters are swapped along with their vowel signs" {
  expect variants(:transposed_letters, "அவர்கள்") == ["அர்வகள்", "அவகர்ள்"]
}

test "a name is respelled though its accent is a character of its own" {
  expect not variants(:respelled_name, "Ask E\u{301}lodie, as E\u{301}lodie knows").is_empty()
}

test "a full stop goes from before a capitalized word that the page also has in lower case" {
  expect variants(:missing_full_stop, "So it went. It rained.") == ["So it went It rained."]
  expect variants(:missing_full_stop, "it won't.\n   It will") == ["it won't\n   It will"]
  expect variants(:missing_full_stop, "été.\u{a0}Été") == ["été\u{a0}Été"]
}

test "any other full stop stays" {
  text = each(
    "left. Geoffrey",
    "saw Ann. The",
    "item b. The",
    "in 1984. The",
    "waited... The",
    "waited… The",
    "(left). The",
    "left . The",
    "left.The",
    `left." The`,
    `left. "The`,
    "left. the",
    "left. THE",
  )
  expect variants(:missing_full_stop, "the {text}").is_empty()
}

test "a capital goes from the first word of a paragraph, or from one after a full stop" {
  expect variants(:missing_capital, "   The end.\nIt came\n   Then I left. I did") == [
    "   the end.\nIt came\n   Then I left. I did",
    "   The end.\nit came\n   Then I left. I did",
    "   The end.\nIt came\n   then I left. I did",
    "   The end.\nIt came\n   Then I left. i did",
  ]
  expect variants(:missing_capital, "un été. Été. Été") == ["un été. Été. été"]
}

test "an opening quotation mark may come before it" {
  before = each("   ", "so.\n   ", "so. ") + each("\"", "“", "'", "‘")
  expect variants(:missing_capital, "{before}You’re late") == ["{before}you’re late"]
}

test "a name loses its capital anywhere, once the page has given it" {
  expect variants(:missing_capital, "   Anna came. Ask Anna for Anna’s hat")
    == ["   Anna came. Ask anna for Anna’s hat", "   Anna came. Ask Anna for anna’s hat"]
}

test "any other capital stays" {
  text = each(
    "The page began in the middle",
    "so\nThe end",
    "so? The end",
    "so.The end",
    `so." The end`,
    `so, "The end`,
    "so. (The end",
    "so... The end",
    "so… The end",
    "so…. The end",
    "so . . . The end",
    "so. THE end",
    "ask McAdam, and McAdam",
    "so. ℝ is. ℝ is",
  )
  expect variants(:missing_capital, text).is_empty()
}

test "a word that may be a name's first spelling keeps its capital" {
  text = each(
    "   Geoffrey stayed",
    "she left. Geoffrey stayed",
    "ask Mrs. Connolly",
    "ask J. A. Smith",
    "ask Mr. Brown for the brown one",
    "a rose. Rose took it, as Rose would",
  )
  expect variants(:missing_capital, text).is_empty()
}

test "no name in the story loses its capital the first time that a page gives it" {
  clean = story_pages[each(0..story_pages.size)]
  lost = sites_on(:missing_capital, clean).map(site => site.goblin.span.start)
  expect lost.size >= 4
  for name in ["Marian", "Philpott", "Geoffrey", "Connolly", "Skerry"] {
    if clean.find_bytes(name) is some(first) { expect not lost.has(first) }
  }
}

test "a word is the same word without its capital, in any alphabet" {
  for code in 0..0x20000 {
    char = Char.of(u32(code)) else continue
    if without_capital("{char}") is some(lower_case) {
      expect words.key_of(lower_case) == words.key_of("{char}")
      expect words.split(lower_case).all(word => word.marks.is_empty())
    }
  }
}

test "either of a pair of double quotation marks goes, straight or curly" {
  expect variants(:missing_quote, `"You're late," he said`)
    == [`You're late," he said`, `"You're late, he said`]
  expect variants(:missing_quote, "He said—“Go”—and\nwent")
    == ["He said—Go”—and\nwent", "He said—“Go—and\nwent"]
  expect variants(:missing_quote, "“'Tis\nso!'”") == ["'Tis\nso!'”", "“'Tis\nso!'"]
}

test "a page may begin and end inside other quotations" {
  expect variants(:missing_quote, `so," he said. "Go." And "then`)
    == [`so," he said. Go." And "then`, `so," he said. "Go. And "then`]
}

test "one stays if it's single, or its partner isn't on the page or in its paragraph" {
  text = each("'Go,' he ‘said’", `"Go on`, `go on"`, `on" and "on`, "\"Go\n   on\"", `" Go "`)
  expect variants(:missing_quote, text).is_empty()
  expect variants(:missing_quote, "“Go.\n   “Stay.”") == ["“Go.\n   Stay.”", "“Go.\n   “Stay."]
}

test "one stays if two words would run together, or another would stand in for it" {
  expect variants(:missing_quote, `"Go"he said`) == [`Go"he said`]
  expect variants(:missing_quote, `""Go on" now`) == [`""Go on now`]
}

test "a text can have stops and quotation marks, and room to lose none of them" {
  prose = `Mrs. Connolly left. Geoffrey stayed with J. Smith and waited... The end came. `
    + `I saw 'the whale'. "It never closes`
  [clean] = typeset.pages(prose) else panic("it's one page")
  expect sites_on(each(Kind.missing_full_stop, Kind.missing_quote), clean).is_empty()
  expect sites_on(:missing_capital, clean).map(site => site.goblin.wrong) == ["i", "it"]
}

test "the word on either side of a hyphen that ends a line gets no error" {
  clean = "   It was a well-\nknown boat, and the pas-\nsengers knew it."
  sites = Kind.all.flat_map(kind => sites_on(kind, clean))
  expect Set.of(sites.map(site => copy site.goblin.span.in_text(clean))).keys().sorted()
    == ["It", "boat", "knew"]
}

test "nor does a page's first word, if the page before ended in one" {
  expect find(:transposed_letters, "sengers knew", follows_hyphen: true).map(site => site.word)
    == [1]
  expect find(:transposed_letters, "sengers knew", follows_hyphen: false)
    .any(site => site.word == 0)
}

fn lost_capitals_in(prose: Str) -> List<Text> {
  variants(:missing_capital, typeset.pages(prose)[0]).map(text => copy text.trim())
}

test "a name keeps its first capital, though the page has the word in lower case too" {
  expect lost_capitals_in("Capt. Cook told the cook so.") == []
  expect lost_capitals_in("Ask J. Green if it is green.") == []
  expect lost_capitals_in("Ask Prof. Young if she is young.") == []
  expect lost_capitals_in("Rose sat; Rose saw a rose.") == []
  expect lost_capitals_in("Rose sat. The sun rose.") == ["Rose sat. the sun rose."]
}

// None of these is a common English word, though some differ from one only by accents or an ending.
const drawn_names: List<Text> = ["Cook", "Rose", "Young", "Jo", "J", "Élan", "Đỗ", "Mỹ", "A’isha"]

test "no error changes a name's first spelling, whatever stands around it" (seed: Int) {
  var rng = random.new(seed), prose = ""
  vocabulary = drawn_names + drawn_names.map(name => unicode.lower(name)) + ["The", "of", "Capt"]
  gaps: List<Text> = [" ", ". ", ". ", "; ", ", ", ". “", ".” ", "? ", "\n\n", "’s "]
  for _ in 0..30 {
    prose.add(vocabulary[rng.below(vocabulary.size)] + gaps[rng.below(gaps.size)])
  }

  clean = typeset.pages(prose)[0]
  goblins = Kind.all.flat_map(kind => sites_on(kind, clean)).map(site => site.goblin)
  for name in drawn_names {
    all = words.split(clean)
    first = all.first_where(word => word.text == name or word.text == "{name}’s") else continue
    changes = goblins.filter(goblin => goblin.span.overlaps(first.span))
    expect changes.map(goblin => goblin.wrong).filter(wrong => not wrong.contains(first.text)) == []
  }
}

test "a common word keeps its first capital only as an initial, or if it has one in mid-sentence" {
  expect lost_capitals_in("Can sat. Don’t go.") == ["can sat. Don’t go.", "Can sat. don’t go."]
  expect lost_capitals_in(each("A. Smith sat.", "More sat with More and more.")) == []
}

test "a hyphen that didn't fit on its word's line still spares the words beside it" {
  clean = typeset.pages("ab".repeat(33) + "-\nsengers knew")[0]
  expect sites_on(:transposed_letters, clean).map(site => site.word) == [2]
}
