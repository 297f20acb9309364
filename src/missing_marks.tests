import ./helpers { planted_texts, sites_on, story_pages }
import ./kind { Kind }
import ./typeset

fn lost_capitals_in(prose: Str) -> List<Text> {
  planted_texts(:missing_capital, typeset.pages(prose)[0]).map(text => copy text.trim())
}

test "a full stop goes from before a capitalized word that the page also has in lower case" {
  expect planted_texts(:missing_full_stop, "So it went. It rained.") == ["So it went It rained."]
  expect planted_texts(:missing_full_stop, "it won't.\n   It will") == ["it won't\n   It will"]
  expect planted_texts(:missing_full_stop, "été.\u{a0}Été") == ["été\u{a0}Été"]
}

test "any other full stop stays" {
  text = each(
    "left. Geoffrey",
    "saw Ann. The",
    "item b. The",
    "in 1984. The",
    "waited... The",
    "waited… The",
    "(left). The",
    "left . The",
    "left.The",
    `left." The`,
    `left. "The`,
    "left. the",
    "left. THE",
  )
  expect planted_texts(:missing_full_stop, "the {text}").is_empty()
}

test "a capital goes from the first word of a paragraph, or from one after a full stop" {
  expect planted_texts(:missing_capital, "   The end.\nIt came\n   Then I left. I did") == [
    "   the end.\nIt came\n   Then I left. I did",
    "   The end.\nit came\n   Then I left. I did",
    "   The end.\nIt came\n   then I left. I did",
    "   The end.\nIt came\n   Then I left. i did",
  ]
  expect planted_texts(:missing_capital, "un été. Été. Été") == ["un été. Été. été"]
}

test "an opening quotation mark may come before it" {
  before = each("   ", "so.\n   ", "so. ") + each("\"", "“", "'", "‘")
  expect planted_texts(:missing_capital, "{before}You’re late") == ["{before}you’re late"]
}

test "a name loses its capital anywhere, once the page has given it" {
  expect planted_texts(:missing_capital, "   Anna came. Ask Anna for Anna’s hat")
    == ["   Anna came. Ask anna for Anna’s hat", "   Anna came. Ask Anna for anna’s hat"]
}

test "any other capital stays" {
  text = each(
    "The page began in the middle",
    "so\nThe end",
    "so? The end",
    "so.The end",
    `so." The end`,
    `so, "The end`,
    "so. (The end",
    "so... The end",
    "so… The end",
    "so…. The end",
    "so . . . The end",
    "so. THE end",
    "ask McAdam, and McAdam",
    "so. ℝ is. ℝ is",
  )
  expect planted_texts(:missing_capital, text).is_empty()
}

test "a word that may be a name's first spelling keeps its capital" {
  text = each(
    "   Geoffrey stayed",
    "she left. Geoffrey stayed",
    "ask Mrs. Connolly",
    "ask J. A. Smith",
    "ask Mr. Brown for the brown one",
    "a rose. Rose took it, as Rose would",
  )
  expect planted_texts(:missing_capital, text).is_empty()
}

test "a name keeps its first capital, though the page has the word in lower case too" {
  expect lost_capitals_in("Capt. Cook told the cook so.") == []
  expect lost_capitals_in("Ask J. Green if it is green.") == []
  expect lost_capitals_in("Ask Prof. Young if she is young.") == []
  expect lost_capitals_in("Rose sat; Rose saw a rose.") == []
  expect lost_capitals_in("Rose sat. The sun rose.") == ["Rose sat. the sun rose."]
}

test "a common word keeps its first capital only as an initial, or if it has one in mid-sentence" {
  expect lost_capitals_in("Can sat. Don’t go.") == ["can sat. Don’t go.", "Can sat. don’t go."]
  expect lost_capitals_in(each("A. Smith sat.", "More sat with More and more.")) == []
}

test "no name in the story loses its capital the first time that a page gives it" {
  clean = story_pages[each(0..story_pages.size)]
  lost = sites_on(:missing_capital, clean).map(site => site.goblin.span.start)
  expect lost.size >= 4
  for name in ["Marian", "Philpott", "Geoffrey", "Connolly", "Skerry"] {
    if clean.find_bytes(name) is some(first) { expect not lost.has(first) }
  }
}

test "a word is the same word without its capital, in any alphabet" {
  for code in 0..0x20000 {
    char = Char.of(u32(code)) else continue
    if without_capital("{char}") is some(lower_case) {
      expect words.key_of(lower_case) == words.key_of("{char}")
      expect words.split(lower_case).all(word => word.marks.is_empty())
    }
  }
}

test "either of a pair of double quotation marks goes, straight or curly" {
  expect planted_texts(:missing_quote, `"You're late," he said`)
    == [`You're late," he said`, `"You're late, he said`]
  expect planted_texts(:missing_quote, "He said—“Go”—and\nwent")
    == ["He said—Go”—and\nwent", "He said—“Go—and\nwent"]
  expect planted_texts(:missing_quote, "“'Tis\nso!'”") == ["'Tis\nso!'”", "“'Tis\nso!'"]
}

test "a page may begin and end inside other quotations" {
  expect planted_texts(:missing_quote, `so," he said. "Go." And "then`)
    == [`so," he said. Go." And "then`, `so," he said. "Go. And "then`]
}

test "one stays if it's single, or its partner isn't on the page or in its paragraph" {
  text = each("'Go,' he ‘said’", `"Go on`, `go on"`, `on" and "on`, "\"Go\n   on\"", `" Go "`)
  expect planted_texts(:missing_quote, text).is_empty()
  expect planted_texts(:missing_quote, "“Go.\n   “Stay.”") == ["“Go.\n   Stay.”", "“Go.\n   “Stay."]
}

test "one stays if two words would run together, or another would stand in for it" {
  expect planted_texts(:missing_quote, `"Go"he said`) == [`Go"he said`]
  expect planted_texts(:missing_quote, `""Go on" now`) == [`""Go on now`]
}

test "a text can have stops and quotation marks, and room to lose none of them" {
  prose = `Mrs. Connolly left. Geoffrey stayed with J. Smith and waited... The end came. `
    + `I saw 'the whale'. "It never closes`
  [clean] = typeset.pages(prose) else panic("it's one page")
  expect sites_on(each(Kind.missing_full_stop, Kind.missing_quote), clean).is_empty()
  expect sites_on(:missing_capital, clean).map(site => site.goblin.wrong) == ["i", "it"]
}
