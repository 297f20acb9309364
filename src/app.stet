// A sitting with one text. This module knows nothing about the screen.

pub type App {
  // These are frozen because the whole App is copied for each key.
  pages: Frozen<List<Text>>,
  pub readonly page_index: Size,
} where page_index < pages.size

pub fn App.new(take pages: List<Text>, page_index: Size) -> App {
  require page_index < pages.size

  App { pages: Frozen.of(pages), page_index }
}

pub fn App.page_count(self) -> Size { @pages.size }

pub fn App.text(self) -> Str { @pages.value[@page_index] }

// The first page follows the last.
pub fn App.turn_page(edit self) { @page_index = (@page_index + 1) % @pages.size }
