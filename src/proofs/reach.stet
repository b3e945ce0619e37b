// Why a search finds just the names that its roots lead to.
part of reach

spec fn has_links_of(files: Files, found: Map<Text, Trail>, name: Str) -> Bool {
  every link: Text {
    if refers_to(files, name, link) { found.has(link) }
  }
}

spec fn is_closed(files: Files, found: Map<Text, Trail>) -> Bool {
  every name, _ in found { has_links_of(files, found, name) }
}

pub proof fn leads_to_itself(files: Files, name: Str) {
  claim leads_to(files, name, name)
  prove Chain { names: [name] }.connects(files, name, name)
}

pub proof fn leads_one_further(files: Files, root: Str, name: Str, link: Str) {
  require leads_to(files, root, name), refers_to(files, name, link)
  claim leads_to(files, root, link)
  prove every chain: Chain {
    if chain.connects(files, root, name) { leads_to(files, root, link) }
  } by {
    prove Chain { names: chain.names + [link] }.connects(files, root, link)
  }
}

spec fn has_own_links(files: Files, names: [Text]) -> Bool {
  every name in names {
    every link: Text {
      if refers_to(files, name, link) { names.has(link) }
    }
  }
}

pub proof fn has_all_led_to(files: Files, found: [Text], root: Str, name: Str) {
  require has_own_links(files, found), found.has(root), leads_to(files, root, name)
  claim found.has(name)

  // By induction along a chain: its first name was found, and each found name's links were too.
  prove every chain: Chain {
    if chain.connects(files, root, name) { found.has(name) }
  } by {
    // The induction, taken as far as the last name.
    has_link_of_chain(files, found, chain, root, name, chain.names.size - 1)
  }
}

proof fn has_link_of_chain(
  files: Files,
  found: [Text],
  chain: Chain,
  root: Str,
  name: Str,
  at: Int,
) {
  require has_own_links(files, found),
    found.has(root),
    chain.connects(files, root, name),
    0 <= at < chain.names.size
  claim found.has(chain.names[at])

  if at > 0 { has_link_of_chain(files, found, chain, root, name, at - 1) }
}
