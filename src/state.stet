// The stored data, and the rules that every change to it has to follow. Only this module and its
// parts can edit the tables.
part changes, decisions, hashes, keeping, reloading, upgrades
part rules/files, rules/releases, rules/decisions, rules/holds, rules/silence
part proofs/reloading, proofs/state

import codec
import json { Json }
import sha256
import server/rules
import server/saved_state { Tx }
import server/store
import ./access { operator_role, storefront_role }
import ./reach { File, Files, is_true_cache, leads_to, links_from, reachable, refers_to, Trail }
import ./references/finder { References }
import ./retention { default_policy, Hold, max_rollback_releases, Policy, timed_hold }

pub type Remark = Text where 1 <= it.size <= 500, "must be 1 to 500 bytes"

// An operator's decision about a release. `by` is the name of their token.
pub data Decision { by: Text, at: Moment, reason: Remark }
pub Decision is Json

// What a file that an older build stored has for a hash, until `upgrade_old_data` has run.
const not_indexed = ""

// The hash is repeated here so that its index has none of the names that were cleaned up, which a
// file that's renamed in every build keeps adding to.
pub data StoredFile { size: Size, uploaded_at: Moment, sha256: Text = not_indexed }
pub data StoredIndexes { sha256: store.Index<Text> }

pub StoredIndexes is store.Indexes<Text, StoredFile> {
  fn add_keys(edit self, _name: Text, file: StoredFile) { @sha256.add(file.sha256) }
}

// Each time, like a file's, is the latest at which that happened. Times can be equal or go back, so
// deploys are numbered too. The number is 0 if it was never live, or is from before there were any.
pub data Release {
  declared_at: Moment,
  went_live_at: Moment? = none,
  visited_at: Moment? = none,
  withdrawn: Decision? = none,
  pinned: Decision? = none,
  deploy_number: Int = 0,
}

pub data ReleaseIndexes { declared_at: store.Index<Moment>, went_live: store.Index<(Int, Moment)> }

pub ReleaseIndexes is store.Indexes<Text, Release> {
  fn add_keys(edit self, _id: Text, release: Release) {
    @declared_at.add(release.declared_at)
    if release.went_live_at is some(at) { @went_live.add((release.deploy_number, at)) }
  }
}

pub type State {
  // Every name that was ever uploaded.
  pub readonly files: Files = store.Table(),

  // The files that are here now, and their bytes, by name.
  pub readonly stored: store.Table<Text, StoredFile, store.InMemory, StoredIndexes> = store.Table(),
  pub readonly contents: store.Table<Text, List<u8>, store.OnDisk> = store.Table(),

  // Every release that was ever declared, and its entry files, by id.
  pub readonly releases: store.Table<Text, Release, store.InMemory, ReleaseIndexes> = store.Table(),
  entries: store.Table<Text, List<Text>, store.OnDisk> = store.Table(),

  pub readonly live: Text? = none,

  // The replaced releases: the others that have been live, most recent first, without any that's
  // withdrawn, and as many as a policy can keep. The first few have a `rollback` hold. It isn't
  // what `GET /rollbacks` lists, which is each release that passes `can_roll_back_to`.
  replaced: List<Text> = [],

  last_deploy_number: Int = 0,

  pub policy: Policy = default_policy,

  // When a report was last accepted from a storefront, and not from a builder or an operator.
  pub readonly last_report_at: Moment? = none,
}

pub State is store.Tables

pub const database = saved_state.Database<State>.new()

// Each subject's rules have a file in rules/. Their conditions are `inline`, or the prover can't
// follow them through a loop that edits rows.
pub State is saved_state.Stored {
  fn rules(before: State, after: State, edit tx: Tx) {
    enforce_file_rules(before, after, edit tx)
    enforce_release_rules(before, after, edit tx)
    enforce_decision_rules(before, after, edit tx)
    enforce_hold_rules(before, after, edit tx)
    enforce_silence_rules(before, after, edit tx)

    // The harm that those rules are there to prevent: a change that lets a later cleanup take
    // something which would otherwise have stayed.
    if not tx.skips_proof and after.policy == before.policy {
      proved require every id: Text {
        every later: Moment {
          if before.is_held(id, later) {
            after.is_held(id, later)
              or before.is_pushed_out(id, after.live)
              or (before.is_pinned(id) and not after.is_pinned(id))
              or (after.is_withdrawn(id)
                and not before.is_withdrawn(id)
                and not before.is_in_use(id, later))
          }
        }
      }

      proved require every name: Text {
        every later: Moment {
          if later >= tx.now and before.is_recent_upload(name, later) {
            after.is_recent_upload(name, later)
          }
        }
      }
    }
  }
}
