// A slow, plain model of the search, written from the rules in README.md and NOTES.md. It shares no
// code and no limit with the real one. It lists every way to turn some of the page's words into the
// typed ones, and then applies each rule as a filter.

type Step = keep | respell | replace | remove | insert

// A step, with the number of the page's words and of typed ones that come before it.
type Move { step: Step, word: Size, typed: Size }

// A way to turn the page's words from `first` up to `end` into the typed ones.
type Fit { first: Size, end: Size, moves: List<Move> }

// Both are lists of words in lower case. Each mark is a word's index and the mark's name.
pub data Model {
  page: List<Text>,
  typed: List<Text>,
  page_marks: List<(Size, Text)> = [],
  typed_marks: List<(Size, Text)> = [],
}

// The fewest letters to add, drop, change or swap with the next.
fn slips(first: Str, second: Str) -> Int {
  (a, b) = (first.char_list(), second.char_list())
  var grid = List.filled_by(a.size + 1, i => List.filled_by(b.size + 1, j => i + j))
  for i in 1..=a.size {
    for j in 1..=b.size {
      changed = grid[i - 1][j - 1] + if a[i - 1] == b[j - 1] { 0 } else { 1 }
      grid[i][j] = min(changed, min(grid[i - 1][j], grid[i][j - 1]) + 1)
      if i > 1 and j > 1 and a[i - 1] == b[j - 2] and a[i - 2] == b[j - 1] {
        grid[i][j] = min(grid[i][j], grid[i - 2][j - 2] + 1)
      }
    }
  }

  grid[a.size][b.size]
}

pub fn look_alike(first: Str, second: Str) -> Bool {
  are_long = first.char_count() > 3 and second.char_count() > 3
  1 <= slips(first, second) <= if are_long { 2 } else { 1 }
}

fn Fit.changes(self) -> List<Move> { @moves.filter(move => move.step is not :keep) }

fn Fit.cost(self) -> Int {
  @changes().sum(move => if move.step is :replace { 2 } else { 1 })
}

// Every fit that starts like this one, and costs no more than the budget.
fn Model.fits_from(self, start: Fit, used: Size, budget: Int) -> List<Fit> {
  if start.cost() > budget { return [] }

  var fits = List<Fit>(), steps = List<Step>()
  if used == @typed.size and start.first < start.end { fits.push(start) }
  if used < @typed.size { steps.push(:insert) }
  if start.end < @page.size { steps.push(:remove) }
  if @page.get(start.end) is some(word) and @typed.get(used) is some(wanted) {
    steps.push(
      if word == wanted { :keep } else if look_alike(word, wanted) { :respell } else { :replace }
    )
  }

  for step in steps {
    end = if step is :insert { start.end } else { start.end + 1 }
    moves = start.moves + [Move { step, word: start.end, typed: used }]
    next = Fit { first: start.first, end, moves }
    fits.append(@fits_from(next, if step is :remove { used } else { used + 1 }, budget))
  }

  fits
}

// A word that's the same as the one being typed is kept, so it's the last of equal words that goes.
fn Model.changes_needlessly(self, fit: Fit) -> Bool {
  fit.changes().any(move => @page.get(move.word) is some(word) and @typed.get(move.typed) == word)
}

fn Model.undoubles(self, move: Move) -> Bool {
  move.step is :remove and move.typed > 0 and @page[move.word] == @typed[move.typed - 1]
}

fn Model.puts_back(self, move: Move) -> Bool {
  move.step is :insert and @typed[move.typed][..] is "a" | "an" | "of" | "to"
}

// Words are put in or taken out only between two typed ones, or to end on one of two equal words.
fn Model.is_close(self, fit: Fit) -> Bool {
  limit = if @typed.size == 1 { 1 } else if @typed.size <= 4 { 2 } else { 3 }
  1 <= fit.cost() <= limit and fit.moves.all(move => match move.step {
    :keep | :respell | :replace => true
    :insert => 0 < move.typed < @typed.size - 1
    :remove => 0 < move.typed < @typed.size or (fit.cost() == 1 and @undoubles(move))
  })
}

// Whether all that it undoes could have been planted together.
fn Model.undoes_errors(self, fit: Fit) -> Bool {
  changes = fit.changes()
  positions = changes.map(move => if move.step is :remove { move.typed - 1 } else { move.typed })
  is_there = fit.moves[0].step is :insert and @page.get(fit.first - 1) == @typed[0]
  not is_there
    and 1 <= changes.size <= 6
    and changes.all(move => move.step is :respell or @puts_back(move) or @undoubles(move))
    and changes.all(move => move.step is not :remove or 1 < move.typed < @typed.size)
    and every i in 1..positions.size { positions[i] - positions[i - 1] >= 5 }
}

fn Model.fits(self, budget: Int) -> List<Fit> {
  List
    .filled_by(@page.size, first => Fit { first, end: first, moves: [] })
    .flat_map(start => @fits_from(start, 0, budget))
    .filter(fit => not @changes_needlessly(fit))
}

// The fits that the reader could mean to change words by.
fn Model.offered(self) -> List<Fit> {
  all = @fits(max(3, (@typed.size + 4) / 5))
  as_typed = all.filter(fit => fit.cost() == 0)
  allowed = all.filter(fit => @is_close(fit) or @undoes_errors(fit))
  cost = if as_typed.is_empty() { allowed.map(fit => fit.cost()).min() } else { 1 }
  allowed
    .filter(fit => fit.cost() == cost or @undoes_errors(fit))
    .filter(fit => not as_typed.any(right => right.first <= fit.first and fit.end <= right.end))
}

// What a move changes. Word n is 2n, and the gap in front of it is one less.
fn Model.changed_by(self, move: Move) -> Int {
  if move.step is not :insert or move.typed == 0 { return 2 * move.word }
  if move.typed == @typed.size - 1 { 2 * (move.word - 1) } else { 2 * move.word - 1 }
}

// The words from `first` up to `end`, which are changed from `low` to `high`.
type Place { first: Size, end: Size, low: Int, high: Int }

// Fits that change the same words are one place.
fn joined_up(take places: List<Place>) -> List<Place> {
  for i in 0..places.size {
    for j in 0..i {
      (a, b) = (places[i], places[j])
      if a.high < b.low or b.high < a.low { continue }

      (first, end) = (min(a.first, b.first), max(a.end, b.end))
      places[j] = Place { first, end, low: min(a.low, b.low), high: max(a.high, b.high) }
      _ = places.remove(i)
      return joined_up(places)
    }
  }

  places
}

// The words from `first` up to `end`, and each edit that choosing them could mean.
pub data Offer { first: Size, end: Size, edits: Set<Text> }

pub fn edit_text(action: Str, word: Size, typed: Size) -> Text {
  "{action} at word {word}, typed word {typed}"
}

// The marks that were typed on a word that's kept, and that the page lacks there.
fn Model.additions(self, fit: Fit) -> List<Text> {
  fit.moves.filter(move => move.step is :keep).flat_map(move => {
    @typed_marks
      .filter(((word, mark)) => word == move.typed and not @page_marks.has((move.word, mark)))
      .map(((_, mark)) => edit_text("add {mark}", move.word, move.typed))
  })
}

pub fn Model.offers(self) -> List<Offer> {
  if @typed.is_empty() { return [] }

  fits = @offered()
  places = fits.map(fit => {
    changed = fit.changes().map(move => @changed_by(move)).sorted()
    Place { first: fit.first, end: fit.end, low: changed[0], high: changed[changed.size - 1] }
  })

  unmarked = @fits(0).filter(fit => not @additions(fit).is_empty())
  extents = joined_up(places).map(place => (place.first, place.end))
  stretches = Set.of(extents + unmarked.map(fit => (fit.first, fit.end))).keys().sorted()
  stretches.filter(inner => stretches.count(outer => covers(outer, inner)) == 1).map(stretch => {
    inside = (fits + unmarked).filter(fit => covers(stretch, (fit.first, fit.end)))
    edits = inside.flat_map(fit => fit.changes()).map(move => {
      action = if move.step is :respell { Step.replace } else { move.step }
      edit_text(action.name, move.word, move.typed)
    })

    Offer {
      first: stretch.0,
      end: stretch.1,
      edits: Set.of(edits + inside.flat_map(fit => @additions(fit))),
    }
  })
}

fn covers(outer: (Size, Size), inner: (Size, Size)) -> Bool {
  outer.0 <= inner.0 and inner.1 <= outer.1
}
