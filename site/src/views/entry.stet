// A cell of the grid that can be typed in. Its keys are a spreadsheet's, and what's typed is kept
// when the cell is left.
import browser
import extra/data_table/cells { Cell, Move }
import extra/data_table/clipboard_text
import widgets/toasts
import ../harvest
import ../rules/lines { Line, Problem }
import ../rules/tally { Block }
import ./decimal_hours { point_out_decimals }
import ./typing
import ./undo
import ./undo_keys
import ./unsaved { UnsavedTyping }

pub view Entry(line: Line, block: Block, cell: Cell) {
  live field = lines.field_at(cell.column)
  live draft = typing.draft(line.texts.get(cell.column) else "")
  live label = match line.role {
    :member => "{line.name}, team {@field.name} in {block.name}"
    else => "{line.name}, {@field.name} in {block.name}"
  }

  // Returns false if the text was refused.
  fn keep() -> Bool {
    typed = @draft.close() else return true
    kind = @field
    harvest.change(day => lines.enter(edit day.tally, line, block.id, kind, typed)) catch problem {
      complain("{@label}: {explain(problem)} The cell wasn't changed.")
      return false
    }

    point_out_decimals([typed])
    true
  }

  fn drop_draft() {
    @draft.close()
    go_to(cell)
  }

  fn press(event: KeyEvent) {
    if event.key == "Escape" { return drop_draft() }
    if undo_keys.catch_step(event) is some(step) { return undo_or_redo(step) }
    if event.key == "Tab" and not event.shift { return tab_on(event) }
    move = move_for(event, @draft.text.size) else return
    event.prevent_default()
    next = if keep() {
      lines.next_cell(lines.lay_out(harvest.day.tally), cell, move)
    } else {
      none
    }

    go_to(next else cell)
  }

  fn undo_or_redo(step: harvest.Step) {
    match typing.effect(:of_day, step, @draft.differs()) {
      :take_back => return drop_draft()
      :take_step => undo.take_step(step)
      :save_and_take_step => {
        if @draft.differs() { _ = keep() }
        undo.take_step(step)
      }
      else => if @draft.differs() { return }
    }

    // The cell shows what's now in the day, ready to be typed over.
    drop_draft()
  }

  // Tab passes over the next line's menu, so that a whole day can be typed without looking up.
  fn tab_on(event: KeyEvent) {
    next = lines.following_cell(lines.lay_out(harvest.day.tally), cell) else return
    event.prevent_default()
    go_to(if keep() { next } else { cell })
  }

  // A single value is left to the browser, as if it had been typed.
  fn paste(event: TextEvent) {
    values = clipboard_text.read(event.text)
    if values is [] | [[_]] { return }
    event.prevent_default()
    drop_draft()
    harvest.change(day => lines.paste(edit day.tally, cell, values)) catch problem {
      return complain("{explain(problem)} Nothing was pasted.")
    }

    point_out_decimals(values.flat_map(row => row))
  }

  <input
    id="cell-{cell.line}-{cell.column}"
    aria-label={@label}
    inputmode={if @field == :bins { "numeric" } else { "decimal" }}
    autocomplete="off"
    value={@draft.text}
    on.focus={select_text(cell)}
    on.input={@draft.set(value)}
    on.keydown={press(event)}
    on.paste={paste(event)}
    on.blur={_ = keep()}
  />
  if @draft.is_open() { <UnsavedTyping/> }
}

// Left and Right move the caret while it has somewhere to go inside the text.
fn move_for(event: KeyEvent, text_size: Size) -> Move? {
  if event.key == "Enter" {
    return if event.shift { :up } else { :down }
  }

  if event.shift or event.ctrl or event.meta or event.alt { return none }
  (start, end) = event.selection else (0, text_size)
  match event.key {
    "ArrowUp" => :up
    "ArrowDown" => :down
    "ArrowLeft" if start == 0 => :back
    "ArrowRight" if end == text_size => :forward
    else => none
  }
}

fn id_of(cell: Cell) -> Text { "cell-{cell.line}-{cell.column}" }

// The cell may be the one that has the focus already, with new text that's yet to be drawn.
action go_to(cell: Cell) {
  restart if running

  Window.focus(id_of(cell))
  await next_draw()
  select_text(cell)
}

// Typing then replaces what's in the cell.
fn select_text(cell: Cell) {
  if document.get_element_by_id(id_of(cell))?.as<HTMLInputElement>() is some(input) {
    input.select()
  }
}

fn complain(message: Str) { toasts.show(message, kind: :error, duration: 10s) }

fn explain(problem: Problem) -> Text {
  match problem {
    :not_bins(typed) => "“{typed}” isn't a whole number of bins from 0 to 999."
    :not_hours(typed) => "“{typed}” isn't a time of up to 24 hours, such as 7:30 or 7.5."
    :worked_out(typed) => "“{typed}” would land on a gray cell, which the page works out."
    :too_big => "Those cells run past the edge of the grid."
  }
}
