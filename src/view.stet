// What the screen shows.
import extra/term_ui as ui
import extra/tui { Frame, Run }
import ./amino { gap }
import ./app { App, Question, Request }
import ./band { Band }
import ./cells
import ./comparison { Comparison }
import ./focus { Focus }
import ./headings
import ./help
import ./keys
import ./layout { Layout }
import ./palette
import ./roster { Roster }
import ./workspace { Scroll, Workspace }

// `serve` writes the files that the user asks for.
pub fn show(edit app: App, serve: fn(Request, edit App)) {
  ui.intercept_keys(event => {
    is_handled = keys.handle(edit app, event)
    if app.request.take() is some(request) { serve(request, edit app) }
    is_handled
  })

  if app.mode is :searching(_) and ui.every("search", 1ms) { app.continue_search() }
  if app.has_quit { ui.quit() }
  if app.mode is :reading_help {
    help.show()
    ui.canvas(height: :fixed(1), (edit frame) => draw_prompt(edit frame, app))
  } else {
    ui.canvas((edit frame) => draw(edit frame, edit app))
  }
}

fn draw(edit frame: Frame, edit app: App) {
  plan = layout.plan(app.work.sheet(), frame.columns, frame.rows)
    else return frame.put(0, 0, "The window is too small.", palette.plain)

  app.fit_to(plan)
  draw_title(edit frame, app)
  if app.mode is :comparing(comparison) {
    draw_comparison(edit frame, app.work, comparison, plan)
  } else if app.mode is :listing_aside(chosen) {
    draw_aside(edit frame, app.work.document.roster, chosen, plan)
  } else {
    draw_bands(edit frame, app.work, plan)
  }

  draw_status(edit frame, app)
  draw_prompt(edit frame, app)
}

fn draw_status(edit frame: Frame, app: App) {
  y = frame.rows - 2
  match app.mode {
    :editing | :reading_help => frame.put(1, y, position(app.work), palette.plain)
    :listing_aside(chosen) => {
      count = app.work.document.roster.places_aside().size
      frame.put(1, y, "Set aside: {chosen + 1} of {count}", palette.plain)
    }
    :confirming_quit => frame.put(1, y, "There are edits that haven't been saved.", palette.warning)
    :confirming_replace(_, name) =>
      frame.put(1, y, "Replace what something else wrote to {name}?", palette.warning)
    :asking(question, typed) => draw_question(edit frame, y, question, typed)
    :searching(search) => frame.put(
      1,
      y,
      "Realigning: {search.activity()}, {signed(search.gain())} so far…",
      palette.strong,
    )
    :comparing(comparison) => {
      (before, after) = (app.work.document.analysis.score, comparison.after.document.analysis.score)
      frame.put(
        1,
        y,
        "Score {before.with_commas()} → {after.with_commas()} ({signed(after - before)})",
        palette.grade(:high),
      )
      frame.append("  Underlined residues move.", palette.faint)
    }
  }
}

fn draw_question(edit frame: Frame, y: Int, question: Question, typed: Str) {
  frame.put(1, y, "{question.label}: ", palette.strong)
  frame.append(typed.last_bytes(frame.columns - question.label.size - 4), palette.plain)
  frame.cursor = frame.write_position()
  if typed.is_empty() { frame.append(question.example, palette.faint) }
}

// The last line has the latest notice, or else the keys that are most useful now.
fn draw_prompt(edit frame: Frame, app: App) {
  y = frame.rows - 1
  match app.notice {
    some(:info(text)) => frame.put(1, y, text, palette.strong)
    some(:warning(text)) => frame.put(1, y, text, palette.warning)
    none => {
      frame.put(0, y, " ", palette.plain)
      if app.mode is :editing and app.work.focus.has_selection() {
        frame.append("{selection_size(app.work)}  ", palette.member)
      }

      append_hints(edit frame, hints(app))
    }
  }
}

fn selection_size(work: Workspace) -> Text {
  rows = work.focus.targets(work.sheet()).size
  span = work.focus.span else return "{rows} in the group"
  "{rows} × {span.end - span.start} selected"
}

// Each hint is a key, a colon and what the key does.
fn hints(app: App) -> Str {
  match app.mode {
    :editing if app.work.focus.anchor is not none =>
      "v:finish  r:realign  < >:slide  L:lock  esc:clear"
    :editing if app.work.focus.has_selection() =>
      "r:realign  space:gap  < >:slide  L:lock  esc:clear"
    :editing => "?:help  space:gap  x:close  < >:slide  v:select  u:undo  s:save  q:quit"
    :confirming_quit => "s:save and quit  d:discard them  esc:keep editing"
    :confirming_replace(_, _) => "y:replace it  n:leave it"
    :reading_help => "↑ ↓ pgup pgdn:scroll  esc:back"
    :listing_aside(_) => "enter:bring back  a:all  esc:close  ↑ ↓:choose"
    :asking(_, _) => "enter:go  esc:cancel"
    :searching(_) => "tab:stop and compare  esc:cancel"
    :comparing(_) => "enter:accept  esc:reject  tab:before/after  arrows:look around"
  }
}

fn append_hints(edit frame: Frame, list: Str) {
  for hint in list.split_text("  ") {
    (key, some(action)) = hint.cut(':') else panic("a hint has a colon")
    frame.append(key, palette.strong)
    frame.append(" {action}  ", palette.faint)
  }
}

fn signed(number: Int) -> Text { "{if number < 0 { "" } else { "+" }}{number.with_commas()}" }

// How many sequences are aside, the score and its latest change. The change gives way to the count.
fn standing(app: App, room: Int) -> Text {
  score = "score {app.work.document.analysis.score.with_commas()}"
  change = if app.score_change == 0 { "" } else { " ({signed(app.score_change)})" }
  aside = app.work.document.roster.places_aside().size
  if aside == 0 { return score + change }
  counted = "{aside.with_commas()} aside  {score}"
  if counted.size + change.size <= room { counted + change } else { counted }
}

fn draw_title(edit frame: Frame, app: App) {
  sheet = app.work.sheet()
  unsaved = if app.has_unsaved_edits { " (unsaved)" } else { "" }
  score = standing(app, frame.columns - 2)
  size = "{sheet.rows.size.with_noun("sequence", "sequences")} × {sheet.width().with_noun("column", "columns")}"
  frame.put(0, 0, " ".repeat(frame.columns), palette.title)
  frame.put(
    1,
    0,
    tui.truncate("{app.title}{unsaved}  {size}", max(0, frame.columns - score.size - 4)),
    palette.title,
  )
  frame.put(frame.columns - score.size - 1, 0, score, tui.Style { ..palette.title, bold: true })
}

// On a tall screen, each band carries on where the one above it ends.
fn draw_bands(edit frame: Frame, work: Workspace, plan: Layout) {
  var heading = List<Run>()
  if plan.lines < work.sheet().rows.size {
    first = work.scroll.line + 1
    heading.push(Run { text: "rows {first}–{first + plan.lines - 1}", style: palette.faint })
  }

  for index in 0..plan.bands {
    column = work.scroll.column + index * plan.columns
    if column >= work.sheet().width() { break }
    band = Band {
      document: work.document.value,
      focus: work.focus,
      highlight: :matches(work.motif),
      heading,
      layout: plan,
      scroll: Scroll { ..work.scroll, column },
      top: plan.band_top(index),
    }

    band.draw(edit frame)
  }
}

// The list scrolls to keep the chosen sequence in the middle.
fn draw_aside(edit frame: Frame, roster: Roster, chosen: Int, plan: Layout) {
  places = roster.places_aside()
  lines = min(places.size, plan.list_lines)
  first = (chosen - lines / 2).clamp(0, places.size - lines)
  name_width = frame.columns / 2 - 3
  for line, place in places[first..first + lines] {
    y = layout.title_height + line
    is_chosen = first + line == chosen
    style = if is_chosen { palette.member } else { palette.plain }
    if is_chosen { frame.put(0, y, "▸", style) }
    frame.put(1, y, tui.truncate(headings.label(roster.names[place]), name_width), style)
    length = cells.residue_count(roster.rows[place])
    frame.put(name_width + 3, y, length.with_noun("residue", "residues"), style)
  }
}

// Before goes above after if there's room for both, and otherwise they take turns.
fn draw_comparison(edit frame: Frame, before: Workspace, comparison: Comparison, plan: Layout) {
  sides: List<Bool> = if plan.bands < 2 {
    [comparison.shows_before]
  } else {
    [not comparison.shows_before, comparison.shows_before]
  }

  cursor = comparison.after.focus
  lines_above_cursor = comparison.after.line() - comparison.after.scroll.line
  for index, is_before in sides {
    work = if is_before { before } else { comparison.after }
    focus = Focus {
      sequence: cursor.sequence,
      column: cursor.column,
      group: copy cursor.group,
      span: work.focus.span,
    }

    // The two trees may differ, so each side is scrolled to put the cursor at the same height.
    first = work.document.analysis.tree.position(cursor.sequence) - lines_above_cursor
    band = Band {
      document: work.document.value,
      focus,
      highlight: :moves(comparison.moved.value),
      heading: [
        Run { text: if is_before { " BEFORE " } else { " AFTER " }, style: palette.title },
        Run { text: " {work.document.analysis.score.with_commas()}", style: palette.strong },
      ],
      layout: plan,
      scroll: Scroll {
        ..comparison.after.scroll,
        line: first.clamp(0, work.sheet().rows.size - plan.lines),
      },
      top: plan.band_top(index),
    }

    band.draw(edit frame)
  }
}

// What's under the cursor. A residue is numbered within its own sequence, as in K42.
fn position(work: Workspace) -> Text {
  column = work.focus.column
  row = work.sheet().rows[work.focus.sequence]
  cell = if row[column] == gap {
    "gap"
  } else {
    "{Char(row[column])}{cells.residue_count(row[..column + 1])}"
  }

  name = tui.truncate(headings.label(work.sheet().names[work.focus.sequence]), 24)
  lock = if work.sheet().locks[column] { " · locked" } else { "" }
  measure = work.document.analysis.conservation[column]
  "{name} {cell} · column {column + 1} · {measure.percent}% conserved ({measure.grade.title}){lock}"
}
