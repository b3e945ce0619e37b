// Follows references from file to file.
part proofs/reach

import server/store
import ./references/finder { max_references, References }

// What a name stands for. It outlives the file's bytes, so a search can go on through a file that
// was cleaned up, which an open tab may still have in its cache.
pub data File { sha256: Text, size: Size, references: References }

pub type Files = store.Table<Text, File, store.OnDisk>

pub spec fn refers_to(files: Files, from: Str, to: Str) -> Bool {
  files.contents().get(from) is some(file)
    and (file.references.needs.has(to)
      or (file.references.mentions.has(to) and files.contents().has(to)))
}

pub spec data Chain { names: List<Text> }

pub spec fn Chain.connects(self, files: Files, from: Str, to: Str) -> Bool {
  @names.size > 0
    and @names[0] == from
    and @names[@names.size - 1] == to
    and every i in 1..@names.size { refers_to(files, @names[i - 1], @names[i]) }
}

// Whether a chain of references of any length, even none, goes from one name to the other.
pub spec fn leads_to(files: Files, from: Str, to: Str) -> Bool {
  any chain: Chain { chain.connects(files, from, to) }
}

pub spec fn is_true_cache(files: Files, was_uploaded: Map<Text, Bool>) -> Bool {
  every name, answer in was_uploaded { answer == files.contents().has(name) }
}

// Returns the names that a file refers to. Many files mention the same names, as in a menu, so this
// only asks the disk about those that aren't in `was_uploaded`.
pub fn links_from(files: Files, name: Str, edit was_uploaded: Map<Text, Bool>) -> List<Text> {
  proved require is_true_cache(files, was_uploaded)
  claim is_true_cache(files, was_uploaded)
  claim every link: Text { result.has(link) == refers_to(files, name, link) }

  file = files.get(name) else return []

  // Files may instead each mention other names, and together more than would fit in memory.
  if was_uploaded.size > max_references { was_uploaded.clear() }

  var links = file.references.needs
  for mention in file.references.mentions {
    if was_uploaded.get_or_insert_by(mention, () => files.has(mention)) { links.push(mention) }
  }

  links
}

// How a search came to a name. `via` is the file that refers to it, or none for the root itself.
pub data Trail { root: Text, via: Text? }

pub spec fn is_true_trail(files: Files, name: Str, trail: Trail) -> Bool {
  leads_to(files, trail.root, name) and match trail.via {
    some(via) => leads_to(files, trail.root, via) and refers_to(files, via, name)
    none => name == trail.root
  }
}

// Returns every name that the roots lead to, whether or not it has a file. Each is credited to the
// first root that leads to it.
pub fn reachable(files: Files, roots: [Text]) -> Map<Text, Trail> {
  claim every root in roots {
    every name: Text {
      if leads_to(files, root, name) { result.has(name) }
    }
  }

  claim every name, trail in result { roots.has(trail.root) and is_true_trail(files, name, trail) }

  var found = Map<Text, Trail>(), was_uploaded = Map<Text, Bool>()
  for done, root in roots {
    invariant is_closed(files, found) and is_true_cache(files, was_uploaded)
    invariant every i in 0..done { found.has(roots[i]) }

    if not found.has(root) { search_from(files, root, edit found, edit was_uploaded) }
  }

  prove every root in roots {
    every name: Text {
      if leads_to(files, root, name) { found.has(name) }
    }
  } by {
    // What was found has all of its own links, so no chain leads out of it.
    has_all_led_to(files, found.keys(), root, name)
  }

  found
}

fn search_from(
  files: Files,
  root: Str,
  edit found: Map<Text, Trail>,
  edit was_uploaded: Map<Text, Bool>,
) {
  proved require is_true_cache(files, was_uploaded)
  proved require is_closed(files, found) and not found.has(root)
  claim is_true_cache(files, was_uploaded)
  claim is_closed(files, found) and found.has(root)
  claim every name, trail in old found { found.get(name) == trail }
  claim every name, trail in found {
    (old found).has(name) or (trail.root == root and is_true_trail(files, name, trail))
  }

  proof leads_to_itself(files, root)
  found[root] = Trail { root, via: none }
  var queue: List<Text> = [root], next = 0
  while next < queue.size {
    invariant is_true_cache(files, was_uploaded)
    invariant every queued in queue { leads_to(files, root, queued) }
    invariant every known, _ in found {
      queue[next..].has(known) or has_links_of(files, found, known)
    }

    name = copy queue[next]
    links = links_from(files, name, edit was_uploaded)
    for done, link in links {
      invariant 0 <= next < queue.size and queue[next] == name and found.has(root)

      invariant every known, _ in found {
        queue[next..].has(known) or has_links_of(files, found, known)
      }

      invariant every i in 0..done { found.has(links[i]) }

      if found.has(link) { continue }
      proof leads_one_further(files, root, name, link)
      found[link] = Trail { root, via: name }
      queue.push(link)
    }

    next += 1
  }
}
