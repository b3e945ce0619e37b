// Brings data that older builds wrote up to date.
part of state

// This has to finish before any request is served. If it's cut short, the next start does the rest.
pub fn upgrade_old_data() {
  names = database.state().unindexed_names()
  for batch in names.chunks(index_batch_size) { save_upgrade(state => state.index_files(batch)) }

  if database.state().has_unnumbered_deploys() { save_upgrade(state => state.number_deploys()) }
}

fn save_upgrade(upgrade: fn(edit State)) {
  database.change(rules.no_caller(), (state, tx) => {
    tx.allow_when_full()  // since the server has to start before anyone can clean up
    upgrade(edit state)
  })
}

// ## Files from before the index by hash

const index_batch_size = 1000

fn State.unindexed_names(self) -> List<Text> {
  @stored.all_with_key(it => it.sha256, not_indexed).keys()
}

fn State.index_files(edit self, names: [Text]) {
  for name in names {
    sha256 = @files.get(name)?.sha256 else panic("a stored file was once uploaded")
    _ = @stored.update(name, file => { file.sha256 = sha256 })
  }
}

// ## Deploys from before they were numbered

fn State.has_unnumbered_deploys(self) -> Bool { @live is not none and @last_deploy_number == 0 }

// Numbers the replaced releases and then the live one. Any other release that has been live either
// came before all of them, or is withdrawn.
fn State.number_deploys(edit self) {
  live = @live else return
  if @last_deploy_number != 0 { return }

  for id in @replaced.reversed() + [live] {
    number = @last_deploy_number + 1
    @last_deploy_number = number
    _ = @releases.update(id, release => { release.deploy_number = number })
  }
}
