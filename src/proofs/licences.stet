// Why licences make no water and use none.
part of accounts

// All that a licence gets is put back at the wetland.
proof fn licences_put_back(river: River, books: Accounts, release: Ratio, count: Int) {
  require laws.are_kept(books, river, release), 0 <= count <= books.uses.size
  claim every use in books.uses[..count] {
    if laws.is_licence(river, use) { use.consumed.value() == 0 }
  }

  claim laws.got_by_licences(river, books.uses[..count])
    <= laws.put_back_at(river, books.uses[..count], river.wetland)

  if count > 0 { licences_put_back(river, books, release, count - 1) }
}

pub proof fn licences_use_no_water(river: River, books: Accounts, release: Ratio) {
  require laws.are_kept(books, river, release), not laws.has_way_out(river, river.wetland)
  claim laws.licences_only_share_arrival(books, river)

  licences_put_back(river, books, release, books.uses.size)
}
