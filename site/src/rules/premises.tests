test "each lease leads to the next address, and its rack is larger" {
  expect Premises.all.map(premises => premises.next())
    == [some((Premises.shop, 250)), some((:gallery, 600)), some((:emporium, 1200)), none]
  expect Premises.all.map(premises => premises.rack_size) == [14, 16, 18, 20]
}

test "each address has its own callings" {
  expect Premises.stall.callings() == [:student, :baker, :teacher, :captain]
  expect Premises.shop.callings() == [:teacher, :captain, :doctor, :merchant]
  expect Premises.gallery.callings() == [:doctor, :merchant, :judge, :singer]
  expect Premises.emporium.callings() == [:judge, :singer, :envoy]
}
