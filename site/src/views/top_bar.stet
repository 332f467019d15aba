import icons { Icon }
import ../harvest

pub view TopBar() {
  <header>
    <span class="title"><Icon name={icons.apple}/>"Apple Picking Tally"</span>
    <button
      class="ghost icon"
      aria-label="Undo"
      data-tip="Undo"
      disabled={not harvest.can_undo}
      on.click={harvest.undo()}
    >
      <Icon name={icons.undo_2}/>
    </button>
    <button
      class="ghost icon"
      aria-label="Redo"
      data-tip="Redo"
      disabled={not harvest.can_redo}
      on.click={harvest.redo()}
    >
      <Icon name={icons.redo_2}/>
    </button>
  </header>
}
