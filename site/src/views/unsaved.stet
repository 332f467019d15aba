import browser
import router

// Draw this while a field holds typing that isn't in the day yet. It shows nothing.
pub view UnsavedTyping() {
  task ask_before_leaving {
    await router.ask_before_leaving("Leave without what you've typed?")
  }

  // A phone may close a hidden page without asking. Leaving the field is what saves it.
  task save_when_hidden {
    loop {
      await Window.wait_for(["visibilitychange"])
      field = document.active_element?.as<HTMLInputElement>() else continue
      field.blur()
      field.focus()
    }
  }
}
