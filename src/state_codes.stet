// The table of codes is private, so these are the only ways for a route to reach it. The claims in
// main.stet say which routes may use them.
part of state

pub data CodeIndexes { code: store.Index<Text> }

pub CodeIndexes is store.Indexes<VoucherId, Text> {
  fn add_keys(edit self, _id: VoucherId, code: Text) { @code.add_unique(code) }
}

pub spec fn State.code_of(self, id: VoucherId) -> Text? { @codes.row(id) }

// Gives a voucher a code that no other has. The caller doesn't learn it.
pub fn State.add_code(edit self, id: VoucherId) {
  var code = codes.random()
  while @codes.count_by(it => it.code, code) > 0 { code = codes.random() }

  @codes.insert(id, code)
}

pub fn State.voucher_with(self, code: Str) -> VoucherId? {
  (id, _) = try @codes.find(it => it.code, code)
  id
}

// Returns the number and the code of each voucher on the sheet.
pub fn State.codes_on(self, sheet: Str, rank: Int) -> List<(Int, Text)> {
  claim succeeds == (rank >= access.Role.staff.rank)

  access.require_staff(rank)
  @codes.all().under(sheet).to_list().map((((_, number), code)) => (number, code))
}
