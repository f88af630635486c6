test "each quota's message gives its limit" {
  quota = each(Quota.all)
  expect quota.message.starts_with("The limit is {quota.limit.with_commas()} {quota.name}")
}
