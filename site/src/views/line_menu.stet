// The name at the start of a line, which opens a menu of what can be done with that line.
import icons { Icon }
import locale
import widgets/menus { Menu, MenuItem }
import ../harvest
import ../rules/lines { Line }
import ../rules/tally { Crew }
import ./dialogs

pub view LineMenu(line: Line, crew: Crew) {
  <Menu
    class="plain line-name"
    aria-label={if line.role == :member { "{line.name}, in a team" } else { line.name }}
  >
    view label() {
      if line.role == :team {
        <Icon name={icons.users}/>
        <span>{lines.team_title(crew)}</span>
      } else {
        <span>{line.name}</span>
      }
      <Icon class="more" name={icons.chevron_down}/>
    }
    if line.role != :team {
      <MenuItem on.click={dialogs.open(:slip(line.name))}>"Pay slip"</MenuItem>
      <MenuItem on.click={dialogs.open(:rename(line.name))}>"Rename"</MenuItem>
    }
    <MenuItem on.click={dialogs.open(:team(crew.id))}>
      if crew.is_team() { "Change the team" } else { "Share with a partner" }
    </MenuItem>
    if line.role != :member {
      <MenuItem class="danger" on.click={remove(crew)}>
        if crew.is_team() { "Remove the team" } else { "Remove the line" }
      </MenuItem>
    }
  </Menu>
}

action remove(crew: Crew) {
  skip if running

  if not crew.is_blank() {
    question = "Remove the line for {locale.list(crew.names())}?"
    detail = "The bins and hours on it won't be paid."
    if not await dialogs.confirm_removal(question, detail) { return }
  }

  harvest.change(day => day.tally.remove_crew(crew.id))
}
