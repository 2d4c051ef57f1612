// Plays the same commands to a recording and to the plain terminal.

import inspector { Erasure, Move, Position, Recording, standard_width }
import ./terminal { Letter, Look, Model }
import ./tracking { finished }

pub type Few = Int where 0 <= it <= 5

pub type Command =
  | write(List<Letter>)
  | go_to(Few, Few)
  | move(Move)
  | carriage_return
  | new_line
  | tab
  | backspace
  | erase(Erasure)
  | insert(Few)
  | delete(Few)
  | set_look(Look)
  | wait

// Frame n of the model is at n ms. Every other write has `hidden` after each of its letters, and
// the model isn't told.
pub fn play(
  columns: Int,
  rows: Int,
  commands: [Command],
  hidden: Str = "",
) -> (Recording, List<Model>) {
  var recording = Recording.new(columns, rows, standard_width)
  var model = Model { columns, rows }, frames = List<Model>()
  for command in commands {
    time = frames.size * 1ms
    match command {
      :write(letters) => {
        after = if model.writes % 2 == 0 { hidden } else { "" }
        recording.write(time, letters.map(letter => "{letter.char}{after}").join(""))
        model.write(letters)
      }
      :go_to(row, column) => {
        recording.move(time, :to(Position { row, column }))
        model.move(:to(Position { row, column }))
      }
      :move(move) => {
        recording.move(time, move)
        model.move(move)
      }
      :carriage_return => {
        recording.write(time, "\r")
        model.move(:to_column(0))
      }
      :new_line => {
        recording.write(time, "\n")
        model.move(:new_line)
      }
      :tab => {
        recording.write(time, "\t")
        model.move(:tab)
      }
      :backspace => {
        recording.write(time, "\u{8}")
        model.move(:left(1))
      }
      :erase(erasure) => {
        recording.erase(time, erasure)
        model.erase(erasure)
      }
      :insert(count) => {
        recording.insert_cells(time, count)
        model.slide(count)
      }
      :delete(count) => {
        recording.delete_cells(time, count)
        model.slide(-count)
      }
      :set_look(look) => {
        recording.set_style(time, look.style)
        model.look = look
      }
      :wait => {
        frames.push(finished(model))
        model.drawn = []
        model.removals = Map()
        model.known = model.visible_inks()
        model.vacancies = []
        model.filled = Map()
        model.slid = Set()
        model.carried = Map.of(model.visible_inks(), ink => (ink.place, ink))
      }
    }
  }

  (recording, frames + [finished(model)])
}
