fn at_rest(number: Int, birth: Time) -> Droplet {
  zero = [Float.of(0); 3]
  Droplet { identity: Identity { number, birth }, position: zero, velocity: zero }
}

test "a frame keeps its droplets in the order that they came" {
  droplets: List<Droplet> = [at_rest(9, -5), at_rest(2, 10)]
  frame = Frame.checked(10, droplets, [:ints([1, 2])])
  expect frame.droplets == droplets and frame.columns == [:ints([1, 2])]
}

test "a frame may be empty" {
  expect Frame.checked(0, [], [:floats([])]).droplets.is_empty()
}

test "a droplet can't be in a frame even a nanosecond before its birth" {
  expect Frame.checked(10, [at_rest(1, 0), at_rest(2, 11)], []) fails :unborn(2)
}

test "two droplets can't share a number in one frame, whatever their births" {
  droplets: List<Droplet> = [at_rest(1, 0), at_rest(2, 0), at_rest(1, each(0, 5))]
  expect Frame.checked(10, droplets, []) fails :repeated(1)
}
