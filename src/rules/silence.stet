// The rules on the storefronts' reports, and on what waits for them.
part of state

fn enforce_silence_rules(before: State, after: State, edit tx: Tx) {
  removal_rule = tx.keeps_rule(
    "no file is removed while the storefronts are silent",
    not before.is_cleanup_blocked(tx.now) or removes_no_file(before, after),
  )
  proved require removal_rule

  report_rule = tx.keeps_rule(
    "only a storefront sets the time of the last report, and only to the present",
    after.last_report_at == before.last_report_at
      or (after.last_report_at == tx.now and tx.role == storefront_role),
  )
  proved require report_rule

  // Only a storefront or a new policy ends a silence.
  if not tx.skips_proof and after.policy == before.policy {
    proved require tx.role == storefront_role or every later: Moment {
      if later >= tx.now and before.is_silent(tx.now) { after.is_silent(later) }
    }
  }
}
