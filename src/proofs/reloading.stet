// Why a search that skips intact files still tells whether a release is whole.
part of state

proof fn reaches_entries_and_links(state: State, id: Str) {
  claim if state.entries.row(id) is some(entries) {
    every entry in entries { state.release_reaches(id, entry) }
  }

  claim every name: Text {
    every link: Text {
      if state.release_reaches(id, name) and refers_to(state.files, name, link) {
        state.release_reaches(id, link)
      }
    }
  }

  prove every entry: Text { leads_to(state.files, entry, entry) } by {
    reach.leads_to_itself(state.files, entry)
  }

  prove every entry: Text {
    every name: Text {
      every link: Text {
        if leads_to(state.files, entry, name) and refers_to(state.files, name, link) {
          leads_to(state.files, entry, link)
        }
      }
    }
  } by {
    reach.leads_one_further(state.files, entry, name, link)
  }
}

proof fn whole_if_entries_are_intact(state: State, id: Str, intact: Set<Text>) {
  require state.are_intact(intact),
    state.entries.row(id) is some(saved) and every entry in saved { intact.has(entry) }
  claim state.is_whole(id)

  prove every entry in intact {
    every name: Text {
      if leads_to(state.files, entry, name) { intact.has(name) }
    }
  } by {
    reach.has_all_led_to(state.files, intact.keys(), entry, name)
  }
}
