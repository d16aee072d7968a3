// What terminals send for the keys that aren't plain characters. Enter is "\r".
import ../editor { Command }

pub const escape = "\x1b"
pub const up = "\x1b[A"
pub const down = "\x1b[B"
pub const right = "\x1b[C"
pub const left = "\x1b[D"
pub const home = "\x1b[H"
pub const ctrl_c = "\x03"
pub const ctrl_h = "\x08"

// Every key that does this job, with each code that terminals send for it.
pub table codes_for(command: Command) -> List<Text> {
  :left                => [left, "\x1bOD"]
  :right               => [right, "\x1bOC"]
  :up                  => [up, "\x1bOA"]
  :down                => [down, "\x1bOB"]
  :home                => [home, "\x1bOH", "\x1b[1~", "\x1b[7~"]
  :end                 => ["\x1b[F", "\x1bOF", "\x1b[4~", "\x1b[8~"]
  :next_word           => ["\t"]
  :toggle_character    => [" ", "x", "\x1b[3~"]
  :drop_previous       => ["\x7f", ctrl_h]
  :toggle_word         => ["w"]
  :toggle_number       => ["n"]
  :drop_repeated_words => ["r"]
  :drop_spaces         => ["s"]
  :undo                => ["u"]
}
