test "long work leaves two connections for the other routes' transactions" {
  (pool_size, kept_by_library) = (16, 2)
  expect pool_size - kept_by_library - Work.all.sum(work => work.max_at_once) >= 2
}
