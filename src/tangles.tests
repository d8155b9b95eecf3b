// Steps that make diagrams that are hard to draw.
import ./generated { EventName, Step }

const long = EventName.retransmit_timeout

// In these two, the lines that are drawn first shut another out, even with more room.
pub const shut_out: List<Step> = [
  :connect(:b, long, :c),
  :connect(:a, :go, :b),
  :connect(:d, long, none),
  :connect(:e, :go, :c),
  :connect(:c, long, :b),
  :move(:a, :d),
  :connect(:d, :stop, :b),
  :connect(:c, long, none),
  :connect(:e, long, :c),
  :move(:c, none),
  :connect(:c, :stop, :b),
  :connect(:e, :stop, :c),
  :connect(:b, long, :d),
  :move(:a, :c),
  :connect(:b, long, none),
  :move(:e, none),
  :move(:b, none),
  :move(:c, :e),
  :move(:d, :c),
  :connect(:d, long, :a),
  :connect(:e, :go, :d),
  :move(:c, none),
  :move(:d, :a),
  :connect(:a, :stop, :b),
  :move(:b, :e),
]

pub const shut_out_of_many: List<Step> = [
  :connect(:a, long, :c),
  :connect(:e, :go, :b),
  :connect(:e, long, none),
  :connect(:b, long, :d),
  :connect(:e, :go, :c),
  :connect(:a, :stop, none),
  :connect(:c, :stop, :d),
  :connect(:d, long, :c),
  :connect(:e, long, :c),
  :connect(:a, :go, :c),
  :connect(:a, long, :e),
  :connect(:b, long, :a),
  :connect(:a, long, :b),
  :connect(:a, long, :d),
  :connect(:c, long, :d),
  :connect(:b, :stop, :a),
  :move(:e, none),
  :connect(:b, :go, :d),
  :connect(:b, :go, :c),
  :connect(:b, long, none),
  :connect(:a, :stop, :a),
  :connect(:a, :stop, :c),
  :connect(:a, :stop, :d),
  :connect(:c, :go, :d),
  :move(:b, none),
  :connect(:a, :go, :e),
  :connect(:c, :stop, none),
  :move(:c, none),
  :connect(:e, long, :a),
  :move(:d, :a),
  :connect(:d, :go, :e),
  :connect(:e, :go, :d),
  :connect(:d, long, :a),
]

// No try finds a line for every one of these arrows.
pub const crowded: List<Step> = [
  :connect(:a, :stop, :b),
  :add(:fin_wait_2, none),
  :connect(:a, :stop, :c),
  :move(:fin_wait_2, :a),
  :connect(:fin_wait_2, :stop, :a),
  :connect(:c, :stop, :b),
  :connect(:e, long, :a),
  :connect(:e, long, none),
  :connect(:fin_wait_2, long, :b),
  :connect(:b, :stop, :a),
  :connect(:fin_wait_2, long, :e),
  :move(:e, none),
  :connect(:b, long, :d),
  :connect(:b, long, :c),
  :connect(:fin_wait_2, :go, :a),
  :move(:b, none),
  :connect(:e, :go, :fin_wait_2),
  :connect(:a, :go, :fin_wait_2),
  :move(:c, none),
  :connect(:a, :go, :e),
  :connect(:e, :stop, :d),
  :connect(:fin_wait_2, long, :a),
  :connect(:a, long, :d),
  :connect(:a, :stop, :d),
  :connect(:d, :stop, :a),
  :connect(:fin_wait_2, long, none),
  :connect(:d, :stop, :b),
  :move(:a, :c),
  :connect(:c, long, :fin_wait_2),
  :connect(:a, long, none),
  :move(:d, :c),
  :move(:d, none),
  :move(:fin_wait_2, none),
]
