// Gives out a town's places, when there may be more landmarks or pairs than it has room for.
import random { Rng }

// Picks `count` of the items, or all if there are fewer. Any that are `wanted` are picked first, in
// that order, and the rest by chance.
pub fn fill<T: Key + Copy>(count: Size, items: [T], wanted: [T], edit rng: Rng) -> List<T> {
  proved require items.all_distinct(item => item)
  claim never panics
  claim result.size == min(count, items.size), result.all_distinct(item => item)
  claim every item in result { items.has(item) }

  drawn = rng.sample(items, count)
  spec by_chance = drawn
  picks = Set.of(wanted.filter(item => items.has(item)) + drawn).keys()
  proof pigeonhole(by_chance, item => item, picks)
  proof pigeonhole(picks, item => item, items)
  picks.first_items(count)
}

test "with none wanted, the picks are those of a plain sample" (seed: Int) {
  var rng = random.new(seed), twin = random.new(seed)
  expect fill(3, [1, 2, 3, 4, 5], [], edit rng) == twin.sample([1, 2, 3, 4, 5], 3)
}

test "those that are wanted are picked first, once each, while there's room" (seed: Int) {
  var rng = random.new(seed)
  expect fill(3, [1, 2, 3, 4, 5], [5, 9, 5, 2, 1, 4], edit rng) == [5, 2, 1]
  expect fill(3, [1, 2, 3, 4, 5], [5, 2], edit rng) is [5, 2, 1 | 3 | 4]
}
