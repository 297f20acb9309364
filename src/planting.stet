// Chooses which errors a page gets this time.
import random { Rng }
import ./kind { Kind }
import ./page { Page }
import ./record { Record }
import ./sites { Site }
import ./words

// The number varies, so that the reader can't count her way to the end of a page.
const fewest_errors = 4
pub const most_errors = 6

// A full page, of 60 words or more, has room for that many. A short one gets fewer.
const words_per_error = 15
const shortest_full_page = fewest_errors * words_per_error

// An error is at least this many words from the next, so each is read among words that are right.
pub const spacing = 5

// `follows_hyphen` says that the page before this one may have ended in the middle of a word.
pub fn plant(clean: Str, follows_hyphen: Bool, record: Record, edit rng: Rng) -> Page {
  // The original is the page that was given, and every error is still there to be found.
  claim result.clean == clean
  claim every goblin in result.goblins { not goblin.is_caught }
  claim result.goblins.size <= 6

  var page = Page.new(clean)
  var free = Kind.all.flat_map(kind => sites.find(kind, clean, follows_hyphen))

  word_count = words.split(clean).size
  room = max(word_count / words_per_error, 1)
  count = min(fewest_errors + rng.below(most_errors - fewest_errors + 1), room)

  is_full_page = word_count >= shortest_full_page
  drilled = drills(count, is_full_page, kinds_in(free), record, edit rng)

  for planted in 0..count {
    // No error starts out caught.
    invariant every site in free { not site.goblin.is_caught }

    // Planting one doesn't change that.
    invariant every goblin in page.goblins { not goblin.is_caught }

    possible = kinds_in(free)
    if possible.is_empty() { break }

    // The kind is chosen before the site, since some kinds have far more sites than others.
    kind = if drilled[planted] is some(weak) and possible.has(weak) {
      weak
    } else {
      draw(possible, record, edit rng)
    }

    site = rng.choice(free.filter(each => each.goblin.kind == kind)) else panic("it has a site")
    if not page.plant(site.goblin) { panic("errors that are spaced apart can't overlap") }
    free.retain(other => can_share_page(site, other))
  }

  page
}

// Two errors that each fit in a line could make it stick out together, which would give them away.
// Without both of a pair of quotation marks, nothing would show that either was missing.
fn can_share_page(one: Site, other: Site) -> Bool {
  (one.word - other.word).abs() >= spacing
    and (one.widened_line is none or one.widened_line != other.widened_line)
    and (one.partner is none or other.partner != one.word)
}

fn kinds_in(free: [Site]) -> List<Kind> {
  Kind.all.filter(kind => free.any(site => site.goblin.kind == kind))
}

// Chance alone might leave out the two kinds that the reader misses most, so they're drilled. This
// gives the kind for each of the page's errors, or none for one that's to be drawn by weight.
fn drills(
  count: Size,
  is_full_page: Bool,
  kinds: [Kind],
  record: Record,
  edit rng: Rng,
) -> List<Kind?> {
  weakest = most_missed(kinds, record, edit rng) else return List.filled(count, none)
  next = most_missed(kinds.filter(kind => kind != weakest), record, edit rng)
  if is_full_page {
    var drilled: List<Kind?> = [weakest, weakest, next]
    drilled.grow_to(count, none)
    return drilled
  }

  // On a short page, a drill that always came would crowd some other kind out.
  choices: List<Kind?> = if next is none { [weakest, none] } else { [weakest, next, none] }
  List.filled_by(count, _ => choices[rng.below(choices.size)])
}

// It's none if she has missed none of these kinds. A tie is settled by chance.
fn most_missed(kinds: [Kind], record: Record, edit rng: Rng) -> Kind? {
  claim (result is none) == every kind in kinds { record.misses(kind) == 0 }
  claim if result is some(weakest) {
    kinds.has(weakest) and every kind in kinds { record.misses(kind) <= record.misses(weakest) }
  }

  most = try kinds.map(kind => record.misses(kind)).max()
  if most == 0 { return none }
  rng.choice(kinds.filter(kind => record.misses(kind) == most))
}

fn draw(kinds: [Kind], record: Record, edit rng: Rng) -> Kind {
  weights = kinds.map(kind => F64(record.weight(kind)))
  kinds[rng.weighted(weights) else panic("every kind has some weight")]
}
