stet 55 sha384:26ddffcae810c9e652173bd82c143449b901fbec22662ef3d37be99e9c436ea6b13803723d2f2c6d0cbd96cded67af8a

// All that this program may access. If its code needs more, stet check says what to add.
limits src/main.stet
  may listen on ($HOST or 127.0.0.1):($PORT or 8080)
  may read $BACKUP_SENT
  // `including` lets an operator link a subfolder to another disk, which they name in MORE_DATA.
  may edit ($DATA or data) including $MORE_DATA
  // These would let a change go unproved, or be made in someone else's name.
  nobody may use saved_state.Tx.skip_proof, saved_state.Tx.act_for
  // These are the only ways into the locker. Before you add one that reads the plans, histories,
  // shares or loans, give it a Viewer, and a case in src/locker/privacy.stet.
  only src/locker/ may use src/locker/ except src/locker/access.stet, src/locker/changes.stet, src/locker/forks.stet, src/locker/history.stet, src/locker/lists.stet, src/locker/state.stet, src/locker/updates.stet
  only src/locker/ may use src/locker/access.stet except src/locker/access.check_admin, src/locker/access.viewer_for, src/locker/access.writer_for, src/locker/access.find_plan, src/locker/access.plan, src/locker/access.loan
  only src/locker/ may use src/locker/changes.stet except src/locker/changes.add_plan, src/locker/changes.revise, src/locker/changes.delete_plan, src/locker/changes.share, src/locker/changes.withdraw, src/locker/changes.borrow, src/locker/changes.give_back, src/locker/changes.move_teacher
  only src/locker/ may use src/locker/forks.stet except src/locker/forks.edit_borrowed
  only src/locker/ may use src/locker/history.stet except src/locker/history.revision, src/locker/history.revisions
  only src/locker/ may use src/locker/lists.stet except src/locker/lists.own_plans, src/locker/lists.shared_plans, src/locker/lists.loans
  only src/locker/ may use src/locker/updates.stet except src/locker/updates.newer, src/locker/updates.update
  only src/locker/ may use src/locker/state.stet except src/locker/state.stamp_for, src/locker/state.State.fits_period, src/locker/state.State.rules, src/locker/state.PeriodIndexes.add_keys, src/locker/state.DepartmentIndexes.add_keys, src/locker/state.PlanIndexes.add_keys, src/locker/state.HistoryIndexes.add_keys, src/locker/state.ShareIndexes.add_keys
