import random
import ./products { Workspace }
import ./samples
import ./schoolbook

// The least number that's the same modulo B^size - 1.
fn reduced(number: [Limb], size: Size) -> List<Limb> {
  var rest = copy limbs.trimmed(number)
  while rest.size > size {
    rest = schoolbook.multiply_add(rest[size..], [1], rest[..size])
  }

  if rest == samples.largest(size) { [] } else { rest }
}

test "a wrapped product agrees with a whole one" (seed: Int) {
  var rng = random.new(seed), workspace = Workspace()
  least = 1 + rng.below(5 * min_halved_size)
  size = if rng.below(4) == 0 { least } else { good_size(least) }
  (a_size, b_size) = (size - rng.below(size.ceil_div(2)), size - rng.below(size.ceil_div(2)))
  (a, b) = (samples.any_limbs(edit rng, a_size), samples.any_limbs(edit rng, b_size))

  var out = samples.largest(size), scratch = samples.largest(scratch_size(size))
  workspace.make_room(size, size)
  multiply(edit out, a, b, edit scratch, edit workspace)
  expect reduced(out, size) == reduced(schoolbook.multiply(a, b), size)
}

// Tiny numbers make it common for a carry to go all the way around.
test "joined halves have the remainders that they were made from" (seed: Int) {
  var rng = random.new(seed)
  for _ in 0..100 {
    half = 1 + rng.below(3)
    number = samples.any_limbs(edit rng, 2 * half)
    var x = limbs.zeros(half), out = limbs.zeros(2 * half)
    set(edit x, number)
    join(edit out, x, number[..half], number[half..])
    expect reduced(out, 2 * half) == reduced(number, 2 * half)
  }
}
