// The keys that stand for a direction.
import extra/tui { Key }
import ./geometry { Direction }

pub table arrow_key(direction: Direction) -> Key {
  :right => :right
  :down  => :down
  :left  => :left
  :up    => :up
}

pub table letter_key(direction: Direction) -> Char {
  :left  => 'h'
  :down  => 'j'
  :up    => 'k'
  :right => 'l'
}
