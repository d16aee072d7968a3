test "stores are counted" {
  expect stores([:rice, :beans, :rice]) == "1 beans, 2 rice" and stores([]) == "nothing"
}
