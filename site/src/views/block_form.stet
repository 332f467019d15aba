// Adds a block, or changes or removes one.
import ../harvest
import ../rules/amounts { Rate, hours_text }
import ../rules/spellings { is_same_label, tidy_name }
import ../rules/tally { Block, Tally }
import ./dialogs
import ./form_dialog { FormDialog }
import ./words { allowed_rates, money }

pub view BlockForm(tally: Tally, block: Block?) {
  var name = block?.name else ""
  var rate: Rate? = block?.rate
  var is_sparse = block?.is_sparse else false
  var problem: Text? = none

  fn save() {
    (new_name, sparse) = (tidy_name(@name), @is_sparse)
    if new_name.is_empty() { return refuse("Give the block a name.") }
    if tally.blocks.any(other => other.id != block?.id and is_same_label(other.name, new_name)) {
      return refuse("There's already a block called {new_name}.")
    }

    new_rate =
      copy (@rate else return refuse("Say what a bin from this block pays. Type {allowed_rates}."))
    harvest.change(day => match block {
      some(old_block) => day.tally.change_block(Block {
        id: old_block.id,
        name: new_name,
        rate: new_rate,
        is_sparse: sparse,
      })
      none => _ = day.tally.add_block(new_name, new_rate, sparse)
    })

    dialogs.close()
  }

  fn refuse(message: Str) { @problem = message }

  <FormDialog
    title={if block is none { "New block" } else { "Change block" }}
    submit_label={if block is none { "Add" } else { "Save" }}
    problem={@problem}
    on.submit={save()}
  >
    <label>
      "Name" <input autofocus maxlength="40" placeholder="Gala North" value={edit @name}/>
    </label>
    <label>
      "Rate for a bin" <input inputmode="decimal" placeholder="28.00" value={edit @rate}/>
    </label>
    <label>
      <input type="checkbox" checked={edit @is_sparse}/>
      "Sparse: add {money(tally.sparse_bonus)} a bin"
    </label>
    view other_buttons() {
      if block is some(found) {
        <button type="button" class="ghost danger" on.click={remove(found)}>"Remove block"</button>
      }
    }
  </FormDialog>
}

action remove(block: Block) {
  skip if running

  dialogs.close()
  (bins, minutes) = (harvest.day.tally.bins_in(block.id), harvest.day.tally.minutes_in(block.id))
  if bins > 0 or minutes > 0 or harvest.day.receipts.any(it => it.block == block.id) {
    detail = "Its {words.bins(bins)} and {hours_text(minutes)} hours won't be paid, and its receipts go too."
    question = "Remove {block.name} from this day?"
    if not await dialogs.confirm_removal(question, detail) { return }
  }

  harvest.change(day => day.remove_block(block.id))
}
