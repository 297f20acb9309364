import random
import ./helpers { page_with, page_with_site, punctuated_page, sites_on, test_pages }
import ./kind { Kind }

// Catches the error, with a false alarm on the last place that shows these words. Returns the page
// with brackets around the false alarm.
fn bracketed_after_catch(clean: Str, error: (Kind, Str, Str), shown: Str) -> Text {
  page = page_with(clean, [error])
  text = page.text()
  (left, some(_)) = text.cut_last_text(shown) else panic("the page doesn't show {shown}")
  alarm = FalseAlarm { span: Span { start: left.size, end: left.size + shown.size }, typed: "" }
  span = after_catch([alarm], page.shown_spans()[0], text, clean)[0].span
  "{clean[..span.start]}[{span.in_text(clean)}]{clean[span.end..]}"
}

test "a missing word joins a false alarm only between two of its words" {
  (shown, expected) = each(
    ("Get", "[Get] a bag of flour now."),
    ("a bag", "Get [a bag] of flour now."),
    ("bag flour", "Get a [bag of flour] now."),
    ("flour now", "Get a bag of [flour now]."),
  )
  error = (Kind.missing_word, "bag of flour", "bag flour")
  expect bracketed_after_catch("Get a bag of flour now.", error, shown) == expected
}

test "the copy of a doubled word that's left stands for both" {
  (shown, expected) = each(
    ("to the", "Go [to the]\nmill."),
    ("the\nthe", "Go to [the]\nmill."),
    ("the", "Go to [the]\nmill."),
    ("the mill", "Go to [the\nmill]."),
    ("mill", "Go to the\n[mill]."),
  )
  error = (Kind.doubled_word, "the\n", "the\nthe ")
  expect bracketed_after_catch("Go to the\nmill.", error, shown) == expected
}

test "a respelled word stays in a false alarm, and a mark that comes back beside it stays out" {
  (error, shown, expected) = each(
    ((Kind.lookalike_letter, "home", "horne"), "horne", "“Go [home],” I said. So I did."),
    ((Kind.missing_quote, "“Go", "Go"), "Go home", "“[Go home],” I said. So I did."),
    ((Kind.missing_quote, "home,”", "home,"), "Go home", "“[Go home],” I said. So I did."),
    ((Kind.missing_full_stop, "said.", "said"), "I said", "“Go home,” [I said]. So I did."),
    ((Kind.missing_full_stop, "said.", "said"), "said So", "“Go home,” I [said. So] I did."),
  )
  expect bracketed_after_catch("“Go home,” I said. So I did.", error, shown) == expected
}

test "whatever error is caught, each word's false alarm stays on that word" (seed: Int) {
  var rng = random.new(seed)
  pages = test_pages() + [punctuated_page(edit rng)]
  clean = pages[rng.below(pages.size)]
  for kind in Kind.all {
    site = rng.choice(sites_on(kind, clean)) else continue
    page = page_with_site(clean, site)

    // The author's words, one for each that the reader sees.
    var expected = words.split(clean).map(word => word.span)
    if kind is :missing_word { _ = expected.remove(site.word) }
    if kind is :doubled_word { expected.insert(site.word, expected[site.word]) }

    alarms = words.split(page.text()).map(word => FalseAlarm { span: word.span, typed: word.text })
    moved = after_catch(alarms, page.shown_spans()[0], page.text(), clean)
    expect moved.map(alarm => alarm.span) == expected
  }
}
