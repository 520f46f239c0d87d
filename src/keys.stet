// What each key does.
import extra/tui { Event, Key, Mods }
import ./app { App, Command, Motion }

table motion_for(key: Key) -> Motion? {
  :left or :char('h')  => :step(0, -1)
  :right or :char('l') => :step(0, 1)
  :up or :char('k')    => :step(-1, 0)
  :down or :char('j')  => :step(1, 0)
  :char('b')           => :step(0, -10)
  :char('w')           => :step(0, 10)
  :char('[')           => :page(0, -1)
  :char(']')           => :page(0, 1)
  :page_up             => :page(-1, 0)
  :page_down           => :page(1, 0)
  :home or :char('0')  => :first_column
  :end or :char('$')   => :last_column
  else                 => none
}

table command_for(key: Key, mods: Mods) -> Command? {
  :char(' ') or :char('-') | :plain => :change(:open_gap)
  :delete or :char('x')    | :plain => :change(:close_gap)
  :backspace               | :plain => :change(:close_gap_before)
  :char(',') or :char('<') | :plain => :change(:slide_left)
  :char('.') or :char('>') | :plain => :change(:slide_right)
  :char('i')               | :plain => :change(:insert_column)
  :char('z')               | :plain => :change(:remove_empty_columns)
  :char('L')               | :plain => :change(:toggle_lock)
  :char('v')               | :plain => :select(:block)
  :char('c')               | :plain => :select(:columns)
  :char('a')               | :plain => :select(:everything)
  :char('m')               | :plain => :select(:member)
  :char('t')               | :plain => :select(:relatives)
  :escape                  | :plain => :select(:nothing)
  :char('u')               | :plain => :undo
  :char('U')               | :plain => :redo
  :char('r')               | :ctrl  => :redo
  :char('q')               | :plain => :quit
  _                        | _      => none
}

// Returns false for an event that's left to the terminal library, such as Ctrl-Z.
pub fn handle(edit app: App, event: Event) -> Bool {
  :key(key, mods) = event else return false
  if mods == :plain and motion_for(key) is some(motion) {
    app.run(:move(motion))
  } else {
    app.run(command_for(key, mods) else return false)
  }

  true
}
