test "neither kind's header is taken for the other's" {
  kind = each(Kind.all)
  found = each(Kind.all)
  expect starts_with_header(header(found), kind) == (found == kind)
}
