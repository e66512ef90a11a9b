// Removing an income or a bill asks nothing first, and offers an Undo instead.
import widgets/toasts
import ../rules/changes { Change }
import ../state

pub action with_undo(title: Text, remove: Change, undo: Change) {
  overlap if running

  state.change(remove)
  if await toasts.show_with_button("Removed: {title}", "Undo") { state.change(undo) }
}

// An Undo that outlasted Start over would bring back an erased answer.
task withdraw_undo {
  run while state.people.is_empty()

  with_undo.stop()
}
