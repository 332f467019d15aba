// A cell of the grid that can be typed in. What's typed is kept when the cell is left.
import widgets/toasts
import ../harvest
import ../rules/lines { Line, Unreadable }
import ../rules/tally { Block }

pub view Entry(line: Line, block: Block, row: Size, column: Size) {
  var draft: Text? = none
  live field = lines.field_at(column)
  live label = match line.role {
    :member => "{line.name}, team {@field.name} in {block.name}"
    else => "{line.name}, {@field.name} in {block.name}"
  }

  fn keep() {
    typed = replace(edit @draft, none) else return
    kind = @field
    harvest.change(day => lines.enter(edit day.tally, line, block, kind, typed)) catch problem {
      toasts.show("{@label} wasn't changed. {explain(problem)}", kind: :error, duration: 10s)
    }
  }

  <input
    id="cell-{row}-{column}"
    aria-label={@label}
    inputmode={if @field == :bins { "numeric" } else { "decimal" }}
    autocomplete="off"
    value={@draft else line.texts.get(column) else ""}
    on.input={@draft = value}
    on.blur={keep()}
  />
}

fn explain(problem: Unreadable) -> Text {
  match problem.field {
    :bins => "“{problem.typed}” isn't a whole number of bins from 0 to 999."
    :hours => "“{problem.typed}” isn't a time of up to 24 hours, such as 7:30 or 7.5."
  }
}
