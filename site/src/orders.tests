test "an order that waits holds back those after it, and not those before it" {
  var orders = Orders()
  orders.add(:new_ladle, 0)
  orders.add(:knock, 2)
  orders.add(:flip_or_serve, 0)
  expect orders.next() == [:new_ladle]
  expect orders.next() == []
  expect orders.next() == [:knock, :flip_or_serve]
  expect orders.next() == []
}
