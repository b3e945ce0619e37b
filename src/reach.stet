// Follows references from file to file.
import server/store
import ./references/finder { References }

// What a name stands for. It's written once, and outlives the file's bytes. So a search can go on
// through a file that was cleaned up, which an open tab may still have in its cache.
pub data File { sha256: Text, size: Size, references: References }

pub type Files = store.Table<Text, File, store.OnDisk>

// Returns the names that a file refers to.
pub fn links_from(files: Files, name: Str) -> List<Text> {
  file = files.get(name) else return []
  file.references.needs + file.references.mentions.filter(mention => files.has(mention))
}

// How a search came to a name. `via` is the file that refers to it, or none for the root itself.
pub data Trail { root: Text, via: Text? }

// Returns every name that the roots lead to, whether or not it has a file. Each is credited to the
// first root that leads to it.
pub fn reachable(files: Files, roots: [Text]) -> Map<Text, Trail> {
  var found = Map<Text, Trail>()
  for root in roots {
    if not found.has(root) { search_from(files, root, edit found) }
  }

  found
}

fn search_from(files: Files, root: Str, edit found: Map<Text, Trail>) {
  found[root] = Trail { root, via: none }
  var queue: List<Text> = [root], next = 0
  while next < queue.size {
    name = copy queue[next]
    for link in links_from(files, name) {
      if found.has(link) { continue }
      found[link] = Trail { root, via: name }
      queue.push(link)
    }

    next += 1
  }
}
