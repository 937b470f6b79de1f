// Which key does what, and the help that says so.
import extra/tui { Key, Mods }
import ./editor { Action }

pub table action_for(key: Key, mods: Mods) -> Action? {
  :left                    | :plain => :change(:slide(:left))
  :right                   | :plain => :change(:slide(:right))
  :up                      | :plain => :change(:slide(:back))
  :down                    | :plain => :change(:slide(:front))
  :left                    | :shift => :change(:push(:left))
  :right                   | :shift => :change(:push(:right))
  :up                      | :shift => :change(:push(:back))
  :down                    | :shift => :change(:push(:front))
  :char('s')               | :plain => :next_step
  :char('t')               | :plain => :change(:turn)
  :char('a')               | :plain => :change(:add_carton)
  :char('x') or :delete    | :plain => :change(:remove_carton)
  :tab                     | :plain => :pick_next
  :tab                     | :shift => :pick_previous
  :char('h')               | :plain => :pick_toward(:left)
  :char('j')               | :plain => :pick_toward(:front)
  :char('k')               | :plain => :pick_toward(:back)
  :char('l')               | :plain => :pick_toward(:right)
  :char(']') or :page_up   | :plain => :layer_up
  :char('[') or :page_down | :plain => :layer_down
  :char('f')               | :plain => :change(:fill)
  :char('m')               | :plain => :change(:mirror(:y))
  :char('M')               | :plain => :change(:mirror(:x))
  :char('r')               | :plain => :change(:half_turn)
  :char('R')               | :plain => :change(:quarter_turn)
  :char('c')               | :plain => :change(:centre)
  :char('n')               | :plain => :change(:add_layer)
  :char('X')               | :plain => :change(:remove_layer)
  :char('A')               | :plain => :change(:copy_to_alternate_layers)
  :char('u')               | :plain => :undo
  :char('U')               | :plain => :redo
  _                        | _      => none
}

pub const help: List<(Str, Str)> = [
  ("arrows", "slide the carton, or with Shift push it until it touches"),
  ("s", "change the step: 50, 10, 1 or 100 mm"),
  ("t  a  x", "turn the carton, add one, remove it"),
  ("Tab  h j k l", "pick the next carton, or one to the left, front, back, right"),
  ("]  [", "go up or down a layer (also Page Up and Page Down)"),
  ("f  c", "fill the layer with the next pattern, centre it"),
  ("m  M", "mirror the layer back to front, left to right"),
  ("r  R", "rotate the layer a half turn, a quarter turn"),
  ("n  X", "add the next alternating layer on top, remove this one"),
  ("A", "copy this layer to every second layer"),
  ("b", "build the fullest tied stack within the limits"),
  ("u  U", "undo, redo"),
  ("e", "edit the pallet, the carton, the support and the limits"),
  ("p  q", "write the packers' sheet, quit"),
]
