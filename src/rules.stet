// What each rule in `State.rules` means. They look only at the rows that a change has touched.
part of state

fn is_by_staff(tx: Tx) -> Bool { tx.role >= Role.staff.rank() }

fn names_are_own(before: State, after: State, tx: Tx) -> Bool {
  is_by_staff(tx) or after.names.all_changes(before.names, (id, _, _) => id == tx.user_id)
}

fn staff_keep_families(before: State, after: State, tx: Tx) -> Bool {
  after.families.all_changes(before.families, (id, _, row) => is_by_staff(tx) and row?.owner == id)
}

fn staff_choose_relatives(before: State, after: State, tx: Tx) -> Bool {
  after.relatives.all_changes(before.relatives, (_, _, _) => is_by_staff(tx))
}

fn sessions_keep_their_time(before: State, after: State, tx: Tx) -> Bool {
  after.sessions.all_changes(before.sessions, (_, old_row, new_row) => {
    now = new_row else return false
    was = old_row else return is_by_staff(tx)
    is_by_staff(tx) and (now.date, now.start, now.starts_at) == (was.date, was.start, was.starts_at)
  })
}

fn acts_for(before: State, tx: Tx, family_id: Str) -> Bool {
  is_by_staff(tx) or before.relatives.has((family_id, tx.user_id))
}

fn ticks_are_own(before: State, after: State, tx: Tx) -> Bool {
  after.ticks.all_changes(before.ticks, (key, _, _) => acts_for(before, tx, key.0))
}
