// The forms that add pickers, make or change a team, and rename someone.
import browser
import text_search
import widgets/combobox { MultiSelect, Option }
import ../harvest
import ../rules/amounts { hours_text }
import ../rules/doubts
import ../rules/spellings { is_same_name, spelled_as_known, tidy_name }
import ../rules/tally { Crew }
import ./dialogs
import ./form_dialog { FormDialog }
import ./paid_twice

pub view PickersForm(known: List<Text>) {
  var names: List<Text> = []
  var problem: Text? = none

  fn save() {
    chosen = spelled_as_known(@names, known)
    if chosen.is_empty() {
      @problem = "Type at least one name."
      return
    }

    harvest.change(day => day.tally.add_pickers(chosen))
    dialogs.close()
  }

  <FormDialog title="New pickers" submit_label="Add" problem={@problem} on.submit={save()}>
    <NamesField names={edit @names} known={known}/>
    <p class="muted">"Each gets a line of their own, for the bins that they fill alone."</p>
  </FormDialog>
}

// With a `crew`, this changes who's on its line.
pub view TeamForm(known: List<Text>, crew: read Crew?) {
  var names: List<Text> = crew?.names() else []
  var problem: Text? = none

  fn save() {
    chosen = spelled_as_known(@names, known)
    if chosen.size < (if crew is none { 2 } else { 1 }) {
      @problem = if crew is none {
        "A team needs at least two people."
      } else {
        "Leave at least one name."
      }

      return
    }

    harvest.change(day => match crew {
      some(found) => day.tally.set_members(found.id, chosen)
      none => day.tally.add_team(chosen)
    })

    dialogs.close()
  }

  <FormDialog
    title={if crew is none { "New pair or team" } else { "Who shares these bins?" }}
    submit_label={if crew is none { "Add" } else { "Save" }}
    problem={@problem}
    on.submit={save()}
  >
    <NamesField names={edit @names} known={known}/>
    <p class="muted">"In each block, they share their bins by the hours that each spent there."</p>
    if crew is some(found) { <Losses crew={found} names={@names}/> }
  </FormDialog>
}

// What it would cost those who are on the line now, if it were left with these names.
view Losses(crew: Crew, names: List<Text>) {
  staying = spelled_as_known(names, harvest.day.tally.pickers())
  shares_evenly = crew.bins.any((block, _) => doubts.missing_field(crew, block) == :hours)

  for member in crew.members {
    if staying.has(member.name) { continue }
    minutes = member.minutes.values().sum(time => Int(time))
    if minutes > 0 {
      <p class="alert warning">
        "{member.name} will lose the {hours_text(minutes)} hours on this line, and their share of its bins."
      </p>
    } else if shares_evenly {
      <p class="alert warning">"{member.name} will lose their share of this line's bins."</p>
    }
  }
}

view NamesField(edit names: List<Text>, known: List<Text>) {
  var search = ""

  // The list stays open after a comma, and mustn't then offer someone for the next Enter to pick.
  var asked_for_all = false
  live offered = if @asked_for_all and @search.is_blank() {
    copy known
  } else {
    suggestions(@search, known, @names)
  }

  // This has to hear a list before MultiSelect does, which would end a name at each comma and tab.
  fn paste(event: ClipboardEvent) {
    listed = names_by_line(event.clipboard_data?.get_data("text/plain") else "")
    if listed.size < 2 { return }
    event.prevent_default()
    event.stop_propagation()
    if event.target?.as<HTMLInputElement>() is some(field)
        and field.selection_start != field.selection_end {
      _ = document.exec_command(:delete)
    }

    @names = Set.of(@names + listed).keys()
    @asked_for_all = false
  }

  <div
    class="stack"
    style.gap="0.35rem"
    on.mount={element.on_paste(it => paste(it), capture: true)}
  >
    <label for="names">"Names"</label>
    <MultiSelect
      id="names"
      autofocus
      allows_custom={true}
      no_options=""
      chosen={@names.map(name => option_for(name))}
      options={@offered.map(name => option_for(name))}
      on.click={@asked_for_all = true}
      on.keydown.down={@asked_for_all = true}
      on.search={(@search, @asked_for_all) = (value, false)}
      on.change={@names = value.map(option => option.value)}
    />
    <small class="muted">
      "Put a comma or Enter after each name, or paste a list with one to a line. One name is one person, so tell namesakes apart."
    </small>
  </div>
}

fn names_by_line(text: Str) -> List<Text> {
  text.replace("\r", "\n").lines().map(line => tidy_name(line)).filter(name => not name.is_empty())
}

// Enter picks the first of these, so that has to be the name that was typed. MultiSelect leaves a
// chosen name off its list, so there are none for that.
fn suggestions(search: Str, known: [Text], chosen: [Text]) -> List<Text> {
  typed = copy (spelled_as_known([search], known).first() else return [])
  matches = known.filter(name => text_search.contains(name, search))
  if matches.is_empty() or chosen.any(name => is_same_name(name, typed)) { return [] }
  [typed] + matches.filter(name => name != typed)
}

fn option_for(name: Str) -> Option { Option { value: name, label: name } }

pub view RenameForm(name: Str) {
  var typed: Text = name
  var problem: Text? = none

  fn save() {
    new_name = copy @typed
    is_renamed = harvest.rename_picker(name, new_name) catch refusal {
      @problem = paid_twice.explain(refusal)
      return
    }

    if is_renamed { return dialogs.close() }
    @problem = "Each picker needs a name of their own."
  }

  <FormDialog title="Rename {name}" submit_label="Save" problem={@problem} on.submit={save()}>
    <label>"Name" <input autofocus value={edit @typed}/></label>
    <p class="muted">"This changes the open day only. The season's totals go by name."</p>
  </FormDialog>
}
