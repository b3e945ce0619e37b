// Works out which strings a loader's argument can be, as in `import(fr ? "./fr.js" : "./en.js")`.
// That depends on what comes later, as in `(fr ? "./fr" : "./en") + ".js"`, so each string waits
// until it's known.
import ./finder { max_references, TooManyReferences }
import ./script_lexer { Lexer, Token }

pub type Loader = dynamic_import | import_scripts | new_url

// A loader's call, or brackets round a value inside one. `depth` is the lexer's. `first` is where
// its strings begin among those that wait, and `branch` is where those since its last `:` do.
data Group { loader: Loader, is_call: Bool, depth: Int, first: Int, branch: Int }

// No real code comes near this, and a file that's all brackets mustn't use up the memory.
const max_groups = 1000

pub type Arguments<T> { groups: List<Group> = [], waiting: List<T> = [], is_at_value: Bool = false }

pub fn Arguments.new<T>() -> Arguments<T> { Arguments {} }

// Returns the loader whose argument may be what begins here.
pub fn Arguments.loader(self) -> Loader? {
  if @is_at_value { @groups.last()?.loader } else { none }
}

pub fn is_at_end_of_value(lexer: Lexer) -> Bool {
  [")", ",", ":", "||", "??"].any(mark => lexer.is_before([mark]))
}

pub fn Arguments.hold(edit self, take string: T) {
  @waiting.push(string)
  if @waiting.size > max_references { fail TooManyReferences {} }
}

// Reads one token, given the three before it. It calls `settle` with each string that needn't wait
// any longer, and with its loader if that loads it.
pub fn Arguments.read<T, E>(
  edit self,
  token: Token,
  before: [Str; 3],
  lexer: Lexer,
  settle: fn(T, Loader?) fails E,
) fails E {
  loader_here = @loader()
  @is_at_value = false
  if token is :mark("(") {
    called = loader_called(before)
    loader = (called else loader_here) else return
    if @groups.size == max_groups { return }

    (first, is_call) = (@waiting.size, called is not none)
    @groups.push(Group { loader, is_call, depth: lexer.depth(), first, branch: first })
    @is_at_value = true
    return
  }

  group = @groups.last() else return
  if lexer.depth() < group.depth {
    _ = @groups.pop()
    if group.is_call and group.loader != :new_url {
      @settle_from(group.first, group.loader, settle)
    } else if group.is_call or not is_at_end_of_value(lexer) {
      @settle_from(group.first, none, settle)
    }
  } else if lexer.depth() == group.depth and token is :mark(mark) {
    @read_operator(mark, group, lexer, settle)
  }
}

fn Arguments.read_operator<T, E>(
  edit self,
  mark: Str,
  group: Group,
  lexer: Lexer,
  settle: fn(T, Loader?) fails E,
) fails E {
  match mark {
    "||" | "??" | "&&" => {}
    // What came before was a condition, unless this is `?.`.
    "?" if not lexer.is_before(["."]) => @settle_from(group.branch, none, settle)
    ":" => @groups[@groups.size - 1].branch = @waiting.size
    "," => {
      is_loaded = group.is_call
        and (group.loader != :new_url or lexer.is_before(["import", ".", "meta", ".", "url"]))
      @settle_from(group.first, if is_loaded { group.loader } else { none }, settle)
      @groups[@groups.size - 1].branch = group.first

      // Only `importScripts` loads more than its first argument.
      if group.is_call and group.loader != :import_scripts {
        _ = @groups.pop()
        return
      }
    }
    else => return
  }

  @is_at_value = true
}

// For the end of the code, where a call may have been left open.
pub fn Arguments.finish(take self) -> List<T> { take @waiting }

fn Arguments.settle_from<T, E>(
  edit self,
  first: Int,
  loader: Loader?,
  settle: fn(T, Loader?) fails E,
) fails E {
  for string in @waiting.split_off(first) { settle(string, loader) }
}

fn loader_called(before: [Str; 3]) -> Loader? {
  match before {
    [_, owner, "import"] if owner != "." => :dynamic_import
    [_, _, "importScripts"] => :import_scripts
    [_, "new", "URL"] => :new_url
    else => none
  }
}
