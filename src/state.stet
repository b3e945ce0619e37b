// The stored data, and the rules that every change to it has to follow. Only this module and its
// parts can edit the tables.
part changes, decisions, hashes, keeping, reloading, upgrades
part rules/files, rules/releases
part proofs/reloading, proofs/state

import codec
import json { Json }
import sha256
import server/rules
import server/saved_state { Tx }
import server/store
import ./access { operator_role, storefront_role }
import ./reach { File, Files, is_true_cache, leads_to, links_from, reachable, refers_to, Trail }
import ./references/finder { References }
import ./retention { default_policy, Hold, max_rollback_releases, Policy, timed_hold }

pub type Remark = Text where 1 <= it.size <= 500, "must be 1 to 500 bytes"

// An operator's decision about a release. `by` is the name of their token.
pub data Decision { by: Text, at: Moment, reason: Remark }
pub Decision is Json

// What a file that an older build stored has for a hash, until `upgrade_old_data` has run.
const not_indexed = ""

// The hash is repeated here so that its index has none of the names that were cleaned up, which a
// file that's renamed in every build keeps adding to.
pub data StoredFile { size: Size, uploaded_at: Moment, sha256: Text = not_indexed }
pub data StoredIndexes { sha256: store.Index<Text> }

pub StoredIndexes is store.Indexes<Text, StoredFile> {
  fn add_keys(edit self, _name: Text, file: StoredFile) { @sha256.add(file.sha256) }
}

// Each time, like a file's, is the latest at which that happened. Times can be equal or go back, so
// deploys are numbered too. The number is 0 if it was never live, or is from before there were any.
pub data Release {
  declared_at: Moment,
  went_live_at: Moment? = none,
  visited_at: Moment? = none,
  withdrawn: Decision? = none,
  pinned: Decision? = none,
  deploy_number: Int = 0,
}

pub data ReleaseIndexes { declared_at: store.Index<Moment>, went_live: store.Index<(Int, Moment)> }

pub ReleaseIndexes is store.Indexes<Text, Release> {
  fn add_keys(edit self, _id: Text, release: Release) {
    @declared_at.add(release.declared_at)
    if release.went_live_at is some(at) { @went_live.add((release.deploy_number, at)) }
  }
}

pub type State {
  // Every name that was ever uploaded.
  pub readonly files: Files = store.Table(),

  // The files that are here now, and their bytes, by name.
  pub readonly stored: store.Table<Text, StoredFile, store.InMemory, StoredIndexes> = store.Table(),
  pub readonly contents: store.Table<Text, List<u8>, store.OnDisk> = store.Table(),

  // Every release that was ever declared, and its entry files, by id.
  pub readonly releases: store.Table<Text, Release, store.InMemory, ReleaseIndexes> = store.Table(),
  entries: store.Table<Text, List<Text>, store.OnDisk> = store.Table(),

  pub readonly live: Text? = none,

  // The replaced releases: the others that have been live, most recent first, without any that's
  // withdrawn, and as many as a policy can keep. The first few have a `rollback` hold. It isn't
  // what `GET /rollbacks` lists, which is each release that passes `can_roll_back_to`.
  replaced: List<Text> = [],

  last_deploy_number: Int = 0,

  pub policy: Policy = default_policy,

  // When a report was last accepted from a storefront, and not from a builder or an operator.
  pub readonly last_report_at: Moment? = none,
}

pub State is store.Tables

pub const database = saved_state.Database<State>.new()

pub State is saved_state.Stored {
  fn rules(before: State, after: State, edit tx: Tx) {
    enforce_file_rules(before, after, edit tx)
    enforce_release_rules(before, after, edit tx)

    State { stored, releases, live, policy, last_report_at, .. } = after
    upload_times_advance = stored.all_changes(before.stored, (_, old_file, new_file) => {
      new_file is none or stays_or_advances(old_file?.uploaded_at, new_file?.uploaded_at, tx.now)
    })

    release_times_advance = releases.all_changes(before.releases, (_, old_release, new_release) => {
      stays_or_advances(old_release?.declared_at, new_release?.declared_at, tx.now)
        and stays_or_advances(old_release?.visited_at, new_release?.visited_at, tx.now)
    })

    kept_times_advance = tx.keeps_rule(
      "a time that keeps files only moves forward, to the present",
      upload_times_advance and release_times_advance,
    )
    proved require kept_times_advance

    // This is guarded by the code's own search, and is proved in terms of chains of references.
    tx.guard_rule(
      "a file that's kept is never removed",
      after.has_lost_no_kept_file(before, tx.now),
    )
    proved require tx.skips_proof or every name, _ in before.stored.contents() {
      if before.is_kept(name, tx.now) { stored.contents().has(name) }
    }

    waits_for_reports = not before.is_cleanup_blocked(tx.now)
      or stored.all_changes(before.stored, (_, _, file) => file is not none)
    kept_waits_for_reports =
      tx.keeps_rule("no file is removed while the storefronts are silent", waits_for_reports)
    proved require kept_waits_for_reports

    withdrawals_are_permanent = releases.all_changes(
      before.releases,
      (_, old_release, new_release) => {
        old_release?.withdrawn is none or new_release?.withdrawn == old_release?.withdrawn
      },
    )

    kept_withdrawals_are_permanent =
      tx.keeps_rule("a withdrawal is never changed or undone", withdrawals_are_permanent)
    proved require kept_withdrawals_are_permanent

    // A release only joins the replaced releases by having been live.
    withdrawn_stay_out = releases.all_changes(
      before.releases,
      (id, _, _) => after.is_out_if_withdrawn(id),
    ) and not (live is some(id) and after.is_withdrawn(id))
    tx.guard_rule(
      "a withdrawn release is never live, pinned or among the replaced releases",
      withdrawn_stay_out,
    )
    proved require tx.skips_proof
      or if before.honors_withdrawals() { withdrawn_stay_out and after.honors_withdrawals() }

    by_operator = policy == before.policy or tx.role >= operator_role
    tx.guard_rule("only an operator changes the policy", by_operator)

    decided_by_operator = tx.role >= operator_role
      or releases.all_changes(before.releases, (_, old_release, new_release) => {
        new_release?.pinned == old_release?.pinned
          and new_release?.withdrawn == old_release?.withdrawn
      })

    tx.guard_rule("only an operator withdraws, pins or unpins a release", decided_by_operator)

    // An unpinning is an edit that does nothing else to the release.
    pins_stay = releases.all_changes(before.releases, (_, old_release, new_release) => {
      earlier = old_release else return true
      earlier.pinned is none
        or new_release?.pinned == earlier.pinned
        or new_release == Release { ..earlier, pinned: none }
    })

    kept_pins_stay = tx.keeps_rule("a pin stays as it is until the release is unpinned", pins_stay)
    proved require kept_pins_stay

    reported_by_storefront = last_report_at == before.last_report_at
      or (last_report_at == tx.now and tx.role == storefront_role)
    kept_reported_by_storefront = tx.keeps_rule(
      "only a storefront sets the time of the last report, and only to the present",
      reported_by_storefront,
    )
    proved require kept_reported_by_storefront

    // The harm that those rules are there to prevent: a change that lets a later cleanup take
    // something which would otherwise have stayed.
    if not tx.skips_proof and policy == before.policy {
      proved require every id: Text {
        every later: Moment {
          if before.is_held(id, later) {
            after.is_held(id, later)
              or before.is_pushed_out(id, live)
              or (before.is_pinned(id) and not after.is_pinned(id))
              or (after.is_withdrawn(id)
                and not before.is_withdrawn(id)
                and not before.is_in_use(id, later))
          }
        }
      }

      proved require every name: Text {
        every later: Moment {
          if later >= tx.now and before.is_recent_upload(name, later) {
            after.is_recent_upload(name, later)
          }
        }
      }

      proved require tx.role == storefront_role or every later: Moment {
        if later >= tx.now and before.is_silent(tx.now) { after.is_silent(later) }
      }
    }
  }
}

fn stays_or_advances(before: Moment?, after: Moment?, now: Moment) -> Bool {
  after == before or (after == now and (before else now) <= now)
}

fn State.is_out_if_withdrawn(self, id: Str) -> Bool {
  not @is_withdrawn(id)
    or (@live != id and @releases.get(id)?.pinned is none and not @replaced.has(id))
}

spec fn State.honors_withdrawals(self) -> Bool {
  every id: Text {
    if @releases.row(id) is some(release) and release.withdrawn is not none {
      @live != id and release.pinned is none and not @replaced.has(id)
    }
  }
}

// So does data from before there were withdrawals, since it has none.
pub proof fn new_store_honors_withdrawals() { claim State {}.honors_withdrawals() }

fn State.has_lost_no_kept_file(self, before: State, now: Moment) -> Bool {
  // Most changes remove nothing, and needn't search.
  if @stored.all_changes(before.stored, (_, _, file) => file is not none) { return true }

  kept = before.kept(now).trails
  @stored.all_changes(before.stored, (name, _, file) => file is not none or not kept.has(name))
}
