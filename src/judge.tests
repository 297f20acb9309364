import random { Rng }
import ./helpers { page_with, page_with_site, phrases, repetitive_page, sites_on, test_pages }
import ./kind { Kind }
import ./short_words

// The words of each place that's offered, and whether choosing it is a catch.
fn verdicts(page: Page, typed: Str) -> List<(Text, Bool)> {
  text = page.text()
  locate.places(text, typed)
    .map(place => (copy place.span.in_text(text), not mended(page, place, typed).is_empty()))
}

test "a missing word that's typed over its neighbor isn't a catch" {
  bed = page_with("We go to bed. So do I.", [(:missing_word, "go to bed", "go bed")])
  expect verdicts(bed, "to") == [("go", false), ("So", false), ("do", false)]
  expect verdicts(bed, "to bed") == [("go bed", true)]

  leave = page_with("We want to go.", [(:missing_word, "want to go", "want go")])
  expect verdicts(leave, "to") == [("go", false)]
}

test "a missing word that's put on the far side of its neighbor isn't a catch" {
  page = page_with("Get a cat.", [(:missing_word, "Get a cat", "Get cat")])
  expect verdicts(page, "a get") == [("Get", false)] and verdicts(page, "cat a") == [("cat", false)]
}

test "either copy of a doubled word can be taken out" {
  page = page_with("I spoke to\nto get it", [(:doubled_word, "\nto", " to\nto")])
  expect verdicts(page, "spoke to") == [("spoke to to", true)]
  expect verdicts(page, "to get") == [("to\nto get", true)]
}

test "either of two places that share a missing word's neighbor is a catch" {
  page = page_with("Do go, go to Tom.", [(:missing_word, "go to Tom", "go Tom")])
  expect verdicts(page, "go to") == [("go, go", true), ("go Tom", true)]
}

test "a wrong word spoils a catch from two words away, but not from three" {
  page = page_with("Soon they lost their way home again.", [(:lookalike_word, "their", "there")])
  (word, is_caught) = each(
    ("Soon", true),
    ("they", false),
    ("lost", false),
    ("way", false),
    ("home", false),
    ("again", true),
  )
  expect verdicts(page, page.clean.replace(word, "{word}q"))
    == [("Soon they lost there way home again", is_caught)]
}

// A judge that knows nothing of edits or kinds of error. It writes the typed words over some of
// the place's, and sees whether that gives the author's page.
fn restores_by_hand(page: Page, place: Place, typed: [Text]) -> Bool {
  shown = words.split(page.text())
  (keys, clean) = (shown.map(word => word.key), words.keys(page.clean))
  start = shown.count(word => word.span.end <= place.span.start)
  end = shown.count(word => word.span.start < place.span.end)
  for first in start..end {
    for last in first..end {
      if keys[..first] + typed + keys[last + 1..] == clean { return true }
    }
  }

  false
}

// The page has one error, and no more than three words are typed, so all of them have to be right.
fn misjudged(page: Page, typed: [Text]) -> List<Text> {
  (text, correction) = (page.text(), typed.join(" "))
  locate.places(text, correction)
    .filter(place => mended(page, place, correction).has(0) != restores_by_hand(page, place, typed))
    .map(place => "{page.clean} / {text} / for {place.span.in_text(text)} read {correction}")
}

// Each run of up to three words near this one, as it is and with one word changed or left out.
fn corrections_near(keys: [Text], word: Size) -> Set<List<Text>> {
  nearby = keys[max(word - 2, 0)..min(word + 3, keys.size)]
  var corrections = Set<List<Text>>()
  for first in 0..nearby.size {
    for end in first + 1..=min(first + 3, nearby.size) {
      run = nearby[first..end]
      for at in 0..run.size {
        corrections.add(run[..at] + run[at + 1..])
        for other in short_words.omissible + nearby {
          corrections.add(run[..at] + [other] + run[at + 1..])
        }
      }
    }
  }

  corrections
}

// A few words on each side of one of the page's line breaks.
fn around_a_break(page: Str, edit rng: Rng) -> Text {
  lines = page.lines().map(line => line.words().list())
  at = rng.below(lines.size - 1)
  lines[at].last_items(4).join(" ") + "\n" + lines[at + 1].first_items(4).join(" ")
}

test "a short correction is a catch just where writing it in restores the page" (seed: Int) {
  var rng = random.new(seed)
  pages = test_pages()
  for source in [repetitive_page(edit rng), pages[rng.below(pages.size)]] {
    clean = around_a_break(source, edit rng)
    for kind in Kind.all.filter(each => not each.is_missing_mark()) {
      site = rng.choice(sites_on(kind, clean)) else continue
      page = page_with_site(clean, site)
      for typed in corrections_near(words.keys(clean), site.word) {
        expect misjudged(page, typed) == []
      }
    }
  }
}

test "so is every short correction on every tiny page of words that look alike" {
  vocabulary: List<Text> = ["go", "to", "too"]
  corrections = [1, 2, 3].flat_map(size => phrases(vocabulary, size))
  line_break = each(1..=4)
  for phrase in phrases(vocabulary, 4) {
    clean = phrase[..line_break].join(" ") + "\n" + phrase[line_break..].join(" ")
    for site in Kind.all.flat_map(kind => sites_on(kind, clean)) {
      page = page_with_site(clean, site)
      for typed in corrections { expect misjudged(page, typed) == [] }
    }
  }
}
