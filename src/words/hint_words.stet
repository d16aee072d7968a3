// What h says.
import ../hint { Advice }

// Each of these has to fit in one row of the writing page.
pub fn for_advice(advice: Advice, most_points: Int) -> Text {
  changed = "Changed {advice.changes.size.with_noun("character", "characters")}"
  match advice.hint {
    :already_works => "This note already works."
    :works(_) => "{changed}, for the nearest note that works. u undoes that."
    :next_best(_, points) =>
      "No note works. {changed}, for the next best: {points} of {most_points} points."
    :already_as_good(points) =>
      "No note works. Yours already scores {points} of {most_points}, as much as the next best."
    :already_better(points, next_best_points) =>
      "No note works. Yours scores {points} of {most_points}, "
        + "more than the next best's {next_best_points}."
  }
}
