// What the screen shows, and what each key does.
import unicode
import extra/term_ui as ui
import extra/tui { Style }
import ./app { App, Tab }
import ./false_alarm { FalseAlarm }
import ./layout { Layout }
import ./page { Goblin, Page }
import ./record_view
import ./round { Question, Reply, Round }
import ./sheet { Highlight }
import ./span { Span }

const caught_style = Style { color: :green, underline: true }
const false_alarm_style = Style { color: :blue, italic: true }
const offered_style = Style { color: :yellow, bold: true, underline: true }
const selected_style = Style { color: :yellow, bold: true, reverse: true }
const missed_style = Style { color: :red, bold: true, reverse: true }

// The underline tells it from the other misses on a terminal without colors.
const chosen_miss_style = Style { ..selected_style, underline: true }

const how_marks_count = "A capital, full stop or quotation mark has to be typed to count."

// This runs again after every key, so the state may only change inside a handler.
pub fn show(edit app: App) {
  spec page = old app.round.page
  spec stage = old app.round.stage
  spec alarms = old app.round.false_alarms

  // Until the end, all that's highlighted is what she has caught and her false alarms, or else the
  // places that she's asked about.
  claim before sheet.show(text, highlights, _) {
    match stage {
      :reading => text == page.text()
        and highlights_only_judged(highlights, page.goblins, page.shown_spans(), alarms)
      :asking(question) => text == page.text() and highlights_only_places(highlights, question)
      :finished => true
    }
  }

  // Then every missed error lights up, struck or not, unless she asks for the original, which is
  // exact.
  claim before sheet.show(text, highlights, _) {
    if stage is :finished {
      if old app.review is :looking_at(:original) {
        text == page.clean
      } else {
        text == page.text() and lights_up_missed(highlights, page.goblins, page.shown_spans())
      }
    }
  }

  // Each false alarm is blue while she reads, and has just one note at the end. The original has
  // none.
  claim before sheet.show(_, highlights, _) {
    match stage {
      :reading => every alarm in alarms {
        any highlight in highlights { is_on_false_alarm(highlight, alarm) }
      }
      :asking(_) => true
      :finished =>
        notes_just(highlights, if old app.review is :looking_at(:original) { [] } else { alarms })
    }
  }

  claim before sheet.show(_, highlights, _) {
    stage is :finished or every highlight in highlights { highlight.note is none }
  }

  claim if stage is not :finished or old app.review is not :looking_at(:record) {
    sheet.show called
  }

  match app.round.stage {
    :reading => reading(edit app)
    :asking(question) => asking(edit app, question)
    :finished => match app.review {
      :looking_at(tab) => review(edit app, tab)
      :striking(position) => striking(edit app, position)
    }
  }

  follow_selection(app)
  if ui.is_pressed(:char('q'), mods: :ctrl, help: "quit") { ui.quit() }
  ui.key_help()
}

spec fn highlights_only_judged(
  highlights: [Highlight],
  goblins: [Goblin],
  spans: [Span],
  alarms: [FalseAlarm],
) -> Bool {
  every highlight in highlights {
    is_on_catch(highlight, goblins, spans)
      or any alarm in alarms { is_on_false_alarm(highlight, alarm) }
  }
}

spec fn is_on_catch(highlight: Highlight, goblins: [Goblin], spans: [Span]) -> Bool {
  highlight.style == caught_style
    and any index, goblin in goblins { goblin.is_caught and spans.get(index) == highlight.span }
}

spec fn is_on_false_alarm(highlight: Highlight, alarm: FalseAlarm) -> Bool {
  highlight.style == false_alarm_style and highlight.span == alarm.span
}

spec fn highlights_only_places(highlights: [Highlight], question: Question) -> Bool {
  every highlight in highlights {
    any place in question.places { place.span == highlight.span }
  }
}

spec fn lights_up_missed(highlights: [Highlight], goblins: [Goblin], spans: [Span]) -> Bool {
  every index, goblin in goblins {
    goblin.is_caught or any highlight in highlights {
      highlight.style == missed_style and spans.get(index) == highlight.span
    }
  }
}

// The blue highlights are these false alarms, one for one, each with dots and its own note.
spec fn notes_just(highlights: [Highlight], alarms: [FalseAlarm]) -> Bool {
  blue = highlights.filter(highlight => highlight.style == false_alarm_style)
  blue.size == alarms.size and every index, alarm in alarms {
    blue[index].span == alarm.span
      and blue[index].pointer is :dots
      and blue[index].note == false_alarm_note(alarm)
  }
}

fn reading(edit app: App) {
  heading(app)
  highlights = caught_highlights(app.round.page)
    + false_alarm_highlights(app.round.false_alarms, has_notes: false)
  sheet.show(app.round.page.text(), highlights, takes_focus: false)
  ui.separator()
  if app.is_warned_of_draft {
    ui.text("Enter sends your words. Another Ctrl-D ends the page without them.", style: Style {
      color: :yellow,
    })
  } else if app.reply is some(reply) {
    ui.text(reply_text(reply), style: Style {
      color: if reply is :caught(_) { :green } else { :yellow },
    })
  } else {
    ui.text("Type a few words as they should read. A name's first spelling is the right one.")
    ui.text(how_marks_count)
    ui.text("Leave out any that the page has, if you like, but don't add a wrong one.")
  }

  ui.row(gap: 1, () => {
    ui.label("Read:", style: Style { bold: true })
    if ui.text_input("correction", edit app.draft) { app.submit_draft() }
  })

  if ui.is_pressed(:escape, help: "clear") { app.draft.clear() }
  if ui.is_pressed(:char('d'), mods: :ctrl, help: "done with this page") { app.ask_to_finish() }

  // This sees the keys that the input and the sheet take, too.
  ui.intercept_keys(event => {
    if event is not :key(:char('d'), :ctrl) { app.cancel_draft_warning() }
    false
  })
}

fn reply_text(reply: Reply) -> Text {
  match reply {
    :caught(kinds) => "Caught: {kinds.map(kind => kind.label).join(", ")}."
    :false_alarm => "Stet. That isn't what the author wrote, so the page stands."
    :already_reads_so => "The page already reads that way. Type it corrected, with a word each side.\n{how_marks_count}"
    :no_such_place => "Nothing on the page is close to that. Try it with the words on each side."
    :several_places => "That could go in several places. Add a word or two."
  }
}

// This is drawn from the question and the text alone, so it can't show which place has an error.
fn asking(edit app: App, question: Question) {
  heading(app)
  text = app.round.page.text()
  selected = question.places[app.chosen_place].span
  offered = question.places.map(place => Highlight { span: place.span, style: offered_style })
  sheet.show(
    text,
    offered + [Highlight { span: selected, style: selected_style }],
    takes_focus: false,
  )
  ui.separator()
  count = question.places.size
  ui.text("That could go in {count} places. Which do you mean?", style: Style { color: :yellow })
  shown = selected.in_text(text).words().list().join(" ")
  position = "{app.chosen_place + 1} of {count}, on line {Layout(text).line_at(selected.start) + 1}"
  ui.text("{position}: for “{shown}” read “{question.typed.trim()}”")

  if arrow_step() is some(step) { app.move_chosen_place(step) }
  if ui.is_pressed(:enter, help: "this one") { app.answer_question() }
  if ui.is_pressed(:escape, help: "go back") { app.withdraw_question() }
}

fn arrow_step() -> Int? {
  is_back = ui.is_pressed(:left, help: "previous") or ui.is_pressed(:up)
  is_forward = ui.is_pressed(:right, help: "next") or ui.is_pressed(:down)
  if is_back { -1 } else if is_forward { 1 } else { none }
}

fn follow_selection(app: App) {
  line: Size? = if app.round.stage is :asking(question) {
    Layout(app.round.page.text()).line_at(question.places[app.chosen_place].span.start)
  } else {
    none
  }

  has_moved = ui.has_changed("selected line", if line is some(index) { "{index}" } else { "" })
  if has_moved and line is some(index) { sheet.bring_into_view(index) }
}

fn review(edit app: App, tab: Tab) {
  heading(app)
  match tab {
    :errors => sheet.show(app.round.page.text(), review_highlights(app.round), takes_focus: true)
    :original => original_sheet(app.round.page)
    :record => record_view.show(app.record)
  }

  ui.separator()
  ui.text(score(app.round), style: Style { bold: true })
  ui.text(record_view.forecast(app.record))
  save_warning(app)

  if ui.is_pressed(:enter, help: "next page") {
    app.turn_page()
    sheet.bring_into_view(0)
  }

  toggle_tab(edit app, 'o', :original, "the original")
  toggle_tab(edit app, 'r', :record, "your record")
  if app.can_strike() and ui.is_pressed(:char('s'), help: "strike a miss") {
    app.start_striking()
    scroll_to_chosen_miss(app)
  }
}

fn striking(edit app: App, position: Size) {
  heading(app)
  page = app.round.page
  text = page.text()
  chosen = app.chosen_miss()
  selected = Highlight { span: page.shown_spans()[chosen], style: chosen_miss_style }
  sheet.show(text, review_highlights(app.round) + [selected], takes_focus: false)
  ui.separator()
  ui.text("Which was still good English? A strike can't be taken back.", style: Style {
    color: :yellow,
  })

  shown = page.goblins[chosen].wrong.words().list().join(" ")
  line = Layout(text).line_at(selected.span.start) + 1
  ui.text("{position + 1} of {app.round.strikable().size}, on line {line}: “{shown}”")
  save_warning(app)

  if arrow_step() is some(step) {
    app.move_chosen_miss(step)
    scroll_to_chosen_miss(app)
  }

  if ui.is_pressed(:enter, help: "strike it") { app.strike_chosen() }
  if ui.is_pressed(:escape, help: "go back") { app.look_at(:errors) }
}

// Its line goes to the top, since the error may run on to the next line, and has a note below that.
fn scroll_to_chosen_miss(app: App) {
  page = app.round.page
  sheet.scroll_to(Layout(page.text()).line_at(page.shown_spans()[app.chosen_miss()].start))
}

fn save_warning(app: App) {
  if app.save_warning is some(warning) { ui.text(warning, style: Style { color: :red }) }
}

fn toggle_tab(edit app: App, key: Char, tab: Tab, title: Str) {
  is_open = app.review == :looking_at(tab)
  if ui.is_pressed(:char(key), help: if is_open { "back" } else { title }) {
    app.look_at(if is_open { :errors } else { tab })
  }
}

fn original_sheet(page: Page) {
  original = page.with_all_undone()
  sheet.show(original.text(), caught_highlights(original), takes_focus: true)
}

// This takes one row, so that a full page and six rows of notes fit on a screen of 24.
fn heading(app: App) {
  ui.row(padding: (1, 0), style: Style { color: :green, reverse: true }, () => {
    ui.label("Goblins in the Proofs", style: Style { bold: true })
    ui.spacer()
    ui.label("page {app.page_index + 1} of {app.page_count()}")
  })
}

// Later highlights are drawn over earlier ones, so a false alarm never hides a missed error.
fn review_highlights(round: Round) -> List<Highlight> {
  claim lights_up_missed(result, round.page.goblins, round.page.shown_spans())
  claim notes_just(result, round.false_alarms)

  caught_highlights(round.page)
    + false_alarm_highlights(round.false_alarms, has_notes: true)
    + missed_highlights(round.page, round.struck)
}

fn false_alarm_highlights(alarms: [FalseAlarm], has_notes: Bool) -> List<Highlight> {
  alarms.map(alarm => Highlight {
    span: alarm.span,
    style: false_alarm_style,
    note: if has_notes { false_alarm_note(alarm) } else { none },
    pointer: :dots,
  })
}

fn false_alarm_note(alarm: FalseAlarm) -> Text { "stet: you typed “{unicode.trim(alarm.typed)}”" }

fn caught_highlights(page: Page) -> List<Highlight> {
  claim every highlight in result { is_on_catch(highlight, page.goblins, page.shown_spans()) }

  var highlights = List<Highlight>()
  for index, span in page.shown_spans() {
    if page.goblins[index].is_caught { highlights.push(Highlight { span, style: caught_style }) }
  }

  highlights
}

fn missed_highlights(page: Page, struck: [Size]) -> List<Highlight> {
  claim lights_up_missed(result, page.goblins, page.shown_spans())
  claim every highlight in result { highlight.style == missed_style }

  var highlights = List<Highlight>()
  for index, span in page.shown_spans() {
    goblin = page.goblins[index]
    if goblin.is_caught { continue }
    right = goblin.span.in_text(page.clean).trim()
    note = "{goblin.kind.label}: read “{right}”" + if struck.has(index) { " (struck)" } else { "" }
    highlights.push(Highlight { span, style: missed_style, note })
  }

  highlights
}

fn score(round: Round) -> Text {
  goblins = round.page.goblins
  if goblins.is_empty() { return "This page had nowhere for a goblin to hide." }

  caught = goblins.count(goblin => goblin.is_caught)
  alarms = round.false_alarms.size.with_noun("false alarm", "false alarms")
  counted = (goblins.size - round.struck.size).with_noun("goblin", "goblins")
  struck = if round.struck.is_empty() { "" } else { " and {round.struck.size} struck" }
  "You caught {caught} of {counted}, with {alarms}{struck}."
}
