// What each key does.
import extra/tui { Event, Key, Mods }
import ./app { App, Command, Motion, Question, Request }
import ./comparison { Comparison }

table motion_for(key: Key) -> Motion? {
  :left or :char('h')  => :step(0, -1)
  :right or :char('l') => :step(0, 1)
  :up or :char('k')    => :step(-1, 0)
  :down or :char('j')  => :step(1, 0)
  :char('b')           => :step(0, -10)
  :char('w')           => :step(0, 10)
  :char('[')           => :page(0, -1)
  :char(']')           => :page(0, 1)
  :page_up             => :page(-1, 0)
  :page_down           => :page(1, 0)
  :home or :char('0')  => :to_start
  :end or :char('$')   => :to_end
  else                 => none
}

table command_for(key: Key, mods: Mods) -> Command? {
  :char(' ') or :char('-')   | :plain          => :change(:open_gap)
  :delete or :char('x')      | :plain          => :change(:close_gap)
  :backspace                 | :plain          => :change(:close_gap_before)
  :char(',') or :char('<')   | :plain          => :change(:slide_left)
  :char('.') or :char('>')   | :plain          => :change(:slide_right)
  :char('i')                 | :plain          => :change(:insert_column)
  :char('z')                 | :plain          => :change(:remove_empty_columns)
  :char('L')                 | :plain          => :change(:toggle_lock)
  :char('d')                 | :plain          => :set_aside
  :char('D')                 | :plain          => :list_aside
  :char('v')                 | :plain          => :select(:block)
  :char('c')                 | :plain          => :select(:columns)
  :char('a')                 | :plain          => :select(:everything)
  :char('m')                 | :plain          => :select(:member)
  :char('t')                 | :plain          => :select(:relatives)
  :escape                    | :plain          => :select(:nothing)
  :char('u')                 | :plain          => :travel(:undo)
  :char('U')                 | :plain          => :travel(:redo)
  :char('r')                 | :ctrl           => :travel(:redo)
  :char('/')                 | :plain          => :find
  :char('n')                 | :plain          => :next_match(:right)
  :char('N')                 | :plain          => :next_match(:left)
  :char('g')                 | :plain          => :go_to_column
  :char('r')                 | :plain          => :realign
  :char('s')                 | :plain or :ctrl => :write(:work)
  :char('e')                 | :plain          => :write(:fasta)
  :char('c')                 | :ctrl           => :quit
  :char('?') or :function(1) | :plain          => :help
  :char('q')                 | :plain          => :quit
  _                          | _               => none
}

// Returns false for an event that's left to the terminal library, which suspends at Ctrl-Z,
// redraws at Ctrl-L and ends the program at Ctrl-C.
pub fn handle(edit app: App, event: Event) -> Bool {
  if event is :key(:char('z' | 'l'), :ctrl) { return false }
  if app.has_quit { return true }  // Keys that were typed ahead mustn't change what was just saved.
  if event is :key(:char('c'), :ctrl) {
    if app.mode is not :editing { return handle(edit app, :key(:escape, :plain)) }
    if not app.has_unsaved_edits { return false }
  }

  app.notice = none
  match app.mode {
    :editing => while_editing(edit app, event)
    :asking(question, typed) => while_asking(edit app, question, typed, event)
    :searching(_) => while_searching(edit app, event)
    :comparing(comparison) => while_comparing(edit app, comparison, event)
    :listing_aside(chosen) => while_listing_aside(edit app, chosen, event)
    :reading_help => {
      // The help scrolls itself.
      if event is not :key(:escape | :char('q' | '?'), _) { return false }
      app.mode = :editing
    }
    :confirming_quit => while_confirming_quit(edit app, event)
    :confirming_replace(request, _) => while_confirming_replace(edit app, request, event)
  }

  true
}

fn while_editing(edit app: App, event: Event) {
  :key(key, mods) = event else return
  if mods == :plain and motion_for(key) is some(motion) { app.run(:move(motion)) }
  if command_for(key, mods) is some(command) { app.run(command) }
}

fn while_asking(edit app: App, question: Question, take typed: Text, event: Event) {
  match event {
    :key(:enter, _) => return app.answer(question, typed)
    :key(:escape, _) => {
      app.mode = :editing
      return
    }
    :key(:backspace, _) => _ = typed.pop()
    :key(:char('u'), :ctrl) => typed.clear()
    :key(:char(letter), :plain) => typed.push_char(letter)
    :paste(text) => typed.add(text.words().list().join(""))
    else => {}
  }

  app.mode = :asking(question, typed)
}

fn while_searching(edit app: App, event: Event) {
  // Enter would accept an offer unseen, if the search happened to end just before it.
  if event is :key(:tab, _) { app.finish_search() }
  if event is :key(:escape, _) { app.back_to_editing("The realignment was canceled.") }
}

fn while_comparing(edit app: App, comparison: Comparison, event: Event) {
  :key(key, :plain) = event else return
  match key {
    :enter | :char('y') => app.accept(comparison)
    :escape | :char('n') =>
      app.back_to_editing("The realignment was rejected, so nothing has changed.")
    :tab =>
      app.mode = :comparing(Comparison { ..comparison, shows_before: not comparison.shows_before })
    else => if motion_for(key) is some(motion) { app.run(:move(motion)) }
  }
}

fn while_listing_aside(edit app: App, chosen: Int, event: Event) {
  :key(key, :plain) = event else return
  places = app.work.document.roster.places_aside()
  match key {
    :enter => app.bring_back([places[chosen]])
    :char('a') => app.bring_back(places)
    :escape => app.mode = :editing
    else => if motion_for(key) is some(motion) {
      wanted = match motion {
        :step(lines, _) => chosen + lines
        :page(lines, _) => chosen + lines * app.page_lines
        :to_start => 0
        :to_end => places.size - 1
      }

      app.mode = :listing_aside(wanted.clamp(0, places.size - 1))
    }
  }
}

fn while_confirming_quit(edit app: App, event: Event) {
  match event {
    :key(:char('s'), :plain) => app.request = Request { output: :work, then_quit: true }
    :key(:char('d'), :plain) => app.has_quit = true
    :key(:escape, _) => app.mode = :editing
    else => {}
  }
}

fn while_confirming_replace(edit app: App, request: Request, event: Event) {
  match event {
    :key(:char('y'), :plain) => app.request = Request { ..request, may_replace: true }
    :key(:char('n') | :escape, _) => app.back_to_editing("Nothing was written.")
    else => {}
  }
}
