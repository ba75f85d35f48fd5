expect Gene.all.size == gene_count

test "mutations go up as often as down, and most genes are passed on unchanged" {
  var rng = random.new(1)
  parent = Genome { levels: [500; gene_count], song: 0 }
  children = List.filled_by(3000, _ => inherit(parent, parent, edit rng))
  for gene in Gene.all {
    expect 400 < children.count(child => child.level(gene) > 500) < 600
    expect 400 < children.count(child => child.level(gene) < 500) < 600
  }
}

test "a child takes after both of its parents" {
  var rng = random.new(1)
  mother = Genome { levels: [100; gene_count], song: 0 }
  father = Genome { levels: [900; gene_count], song: u64.max_value() }
  children = List.filled_by(1000, _ => inherit(mother, father, edit rng))
  for gene in Gene.all {
    expect 440 < children.count(child => child.level(gene) < 500) < 560
  }

  expect 31_000 < children.sum(child => child.song.count_ones()) < 33_000
}

test "one birth never takes a child out of reach of like parents" (parent: Genome, seed: Int) {
  var rng = random.new(seed)
  expect can_breed(inherit(parent, parent, edit rng), parent)
}

test "distance is the same both ways, and is 0 from oneself" (a: Genome, b: Genome) {
  expect distance(a, b) == distance(b, a) and distance(a, a) == 0
}

test "a different song or a different body is enough to prevent breeding" {
  expect not can_breed(first_grazer, Genome { ..first_grazer, song: 0xffff_ffff })
  expect not can_breed(first_grazer, Genome { levels: [900; gene_count], song: 0 })
}

test "fifteen notes, or the whole range of diet, is as far apart as mates can be" {
  grazer = first_grazer.with_level(:diet, 0)
  at_limit = each(Genome { ..grazer, song: 0x7fff }, grazer.with_level(:diet, 1000))
  expect can_breed(grazer, at_limit)
  for gene in Gene.all.filter(gene => gene is not :diet) {
    expect not can_breed(grazer, at_limit.with_level(gene, grazer.level(gene) + 2))
  }
}

test "an average has the mean of each gene and the commonest notes" {
  group = [
    Genome { levels: [100; gene_count], song: 0b011 },
    Genome { levels: [200; gene_count], song: 0b110 },
    Genome { levels: [600; gene_count], song: 0b010 },
  ]

  expect average(group) == Genome { levels: [300; gene_count], song: 0b010 }
}
