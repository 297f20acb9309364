// A sitting with one text. This module knows nothing about the screen.
import random { Rng }
import ./planting
import ./round { Round }

pub type App {
  // These are frozen because the whole App is copied for each key.
  pages: Frozen<List<Text>>,
  rng: Rng,
  pub readonly page_index: Size,
  pub round: Round,
} where page_index < pages.size

pub fn App.new(take pages: List<Text>, page_index: Size, seed: Int) -> App {
  require page_index < pages.size

  var rng = random.new(seed)
  round = Round.new(planting.plant(pages[page_index], edit rng))
  App { pages: Frozen.of(pages), rng, page_index, round }
}

pub fn App.page_count(self) -> Size { @pages.size }

// The first page follows the last, with new errors in it.
pub fn App.turn_page(edit self) {
  @page_index = (@page_index + 1) % @pages.size
  @round = Round.new(planting.plant(@pages.value[@page_index], edit @rng))
}
