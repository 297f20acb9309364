// Chooses which errors a page gets this time.
import random { Rng }
import ./kind { Kind }
import ./page { Page }
import ./sites { Site }
import ./words

// The number varies, so that the reader can't count her way to the end of a page.
const fewest_errors = 4
const most_errors = 6

// A short page gets fewer.
const words_per_error = 15

// An error is at least this many words from the next, so each is read among words that are right.
pub const spacing = 5

pub fn plant(clean: Str, edit rng: Rng) -> Page {
  var page = Page.new(clean)
  var free = Kind.all.flat_map(kind => sites.find(kind, clean))

  room = max(words.split(clean).size / words_per_error, 1)
  count = min(fewest_errors + rng.below(most_errors - fewest_errors + 1), room)
  for _ in 0..count {
    kind = choose_kind(free, edit rng) else break
    site = rng.choice(free.filter(each => each.goblin.kind == kind)) else panic("it has a site")
    if not page.plant(site.goblin) { panic("errors that are spaced apart can't overlap") }
    free.retain(other => (other.word - site.word).abs() >= spacing)
  }

  page
}

// The kind is chosen before the site, since some kinds have far more sites than others.
fn choose_kind(free: [Site], edit rng: Rng) -> Kind? {
  rng.choice(Kind.all.filter(kind => free.any(site => site.goblin.kind == kind)))
}
