fn disk(name: Str, capacity: Int, free: Int = 1_000) -> Candidate {
  Candidate { name, enclosure: name[..1], capacity, free }
}

fn names(disks: [Candidate]) -> List<Text> { disks.map(each => each.name) }

test "scores are the same in every release" {
  expect score("file", "a1", 1_000).to_fixed(6) == "616.025070"
}

test "a disk comes first for a share of files in proportion to its capacity" {
  disks = [disk("a1", 100), disk("b1", 300), disk("c1", 600)]
  var firsts = Map<Text, Int>()
  for file in 0..5_000 { firsts.increment(rank("{file}", disks)[0].name) }
  for each in disks {
    expect ((firsts.get(each.name) else 0) - each.capacity * 5).abs() < 120
  }
}

test "a new disk doesn't change the order of the others" (file: Text) {
  disks = [disk("a1", 100), disk("b1", 300), disk("c1", 600)]
  with_new = names(rank(file, [disk("d1", 400), disks[2], disks[0], disks[1]]))
  expect with_new.filter(name => name != "d1") == names(rank(file, disks))
}

test "disks that are full, or share an enclosure with a better one, are skipped" {
  ranked = [disk("a1", 1), disk("a2", 1), disk("b1", 1, free: 9), disk("b2", 1), disk("c1", 1)]
  expect names(choose(ranked, 9, 2)) == ["a1", "b1"]
  expect names(choose(ranked, 10, 2)) == ["a1", "b2"]
  expect names(choose(ranked, 10, 4)) == ["a1", "b2", "c1"]
  expect choose(ranked, 1_001, 2).is_empty()
  expect choose([], 0, 2).is_empty()
}

test "protection is the number of different enclosures" (numbers: List<u8>) {
  enclosures = numbers.map(number => "{number % 4}")
  expect protection(enclosures) == Set.of(enclosures).size
}

test "three copies in one enclosure count as one" {
  expect protection(["a", "a", "a"]) == 1 and protection(["a", "b", "a"]) == 2
}
