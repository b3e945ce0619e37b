// Why a deploy moves each rollback release down by one place at most, and a withdrawal none.
part of state

spec fn without(ids: [Text], gone: Str) -> [Text] { ids.filter(id => id != gone) }

// Taking a release out of a list moves up those that were behind it, and moves none down.
proof fn moves_none_down(ids: [Text], gone: Str, rank: Int) {
  require 0 <= rank < ids.size, ids[rank] != gone
  claim any new_rank in 0..without(ids, gone).size {
    without(ids, gone)[new_rank] == ids[rank]
      and new_rank <= rank
      and (new_rank < rank or not ids[..rank].has(gone))
  }

  prove without(ids[rank..], gone).first() == ids[rank]

  // Its new rank is the count of those ahead of it that stay.
  prove without(ids, gone).get(without(ids[..rank], gone).size) == ids[rank]
}
