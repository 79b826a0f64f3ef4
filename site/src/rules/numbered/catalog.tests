test "a slug reads back as its belt" (id: BeltId) { expect BeltId.parse(id.slug()) == id }

test "other text is no belt" {
  expect BeltId.parse(each("", "sash", "sash-", "sash-0", "sash-1000", "sash-x", "scarf-1")) is none
}
