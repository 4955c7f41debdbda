// The rules that every change has to follow, whichever mutation or job made it. If one is broken,
// nothing is saved. `stet prove` shows that none with a `proved require` ever is.
part of state

pub State is saved_state.Stored {
  keeps_members = true
  keeps_jobs = true
  staff_role = Role.tutor.rank()  // The lowest rank for an export that takes `Staff`.

  fn rules(before: State, after: State, edit tx: saved_state.Tx) {
    // A new table won't compile until it's listed here.
    State { names, classes } = after
    is_tutor = tx.role >= Role.tutor.rank()

    only_own_name = names.all_changes(before.names, (member_id, _, _) => member_id == tx.user_id)
    tx.guard_rule("only a tutor can set someone else's name", only_own_name or is_tutor)

    only_own_class = classes.all_changes(before.classes, (_, old_class, new_class) => {
      new_class?.tutor_id == tx.user_id
        and if old_class is some(class) { class.tutor_id == tx.user_id } else { is_tutor }
    })

    kept_classes =
      tx.keeps_rule("only a tutor opens a class, and only they change it", only_own_class)
    proved require kept_classes
  }
}
