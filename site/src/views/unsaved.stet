import browser
import router

// Draw this while a field holds typing that isn't in the day yet. It shows nothing.
pub view UnsavedTyping() {
  task ask_before_leaving {
    await router.ask_before_leaving("Leave without what you've typed?")
  }

  // A phone may close a hidden page without asking, and a printout has only what's in the day.
  // Leaving the field is what saves it.
  task save_when_hidden_or_printed {
    loop {
      await Window.wait_for(["visibilitychange", "beforeprint"])
      field = document.active_element?.as<HTMLInputElement>() else continue
      field.blur()
      field.focus()
    }
  }
}
