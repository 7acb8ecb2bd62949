test "a census counts each person once" {
  services = Coverage { codes: Packed.of([3, 1, 0, 3, 2]) }
  expect services.list() == [:served(1), :drowned, :weak, :served(1), :served(0)]
  expect Census.of(services, Packed.of([1, 20, 300, 4000, 4294967295]), 3)
    == Census { served: 4294971296, drowned: 20, weak: 300, by_antenna: [4294967295, 4001, 0] }
}
