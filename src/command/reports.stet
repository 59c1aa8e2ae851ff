// What the commands print.
import unicode
import rating/club { Club }

internal fn settings(state: Club) -> Text {
  chosen = state.settings
  "cap {chosen.cap}, window {chosen.window}, trim {chosen.trim}\n"
}

internal fn ratings(state: Club) -> Text {
  var rows: List<List<Text>> = [["Boat", "Rating"]]
  for key in state.boats.keys().sorted() {
    rating = state.rating(key) else panic("every boat has a rating")
    rows.push([state.boats[key].name.text, "{rating}"])
  }

  columns(rows)
}

// Lines up a table that has names in its first column and figures in the others.
fn columns(rows: [List<Text>]) -> Text {
  unicode.format_table(rows, List.filled_by(rows[0].size, at => if at == 0 {
    :left
  } else {
    :right
  }))
}
