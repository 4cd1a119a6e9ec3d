import ./places { Places }
import ./samples/rows { row }

test "a street is measured by its pairs and clusters" {
  measured = Sorting.of(row("xxxo.oo.x"), color => color)
  expect measured == Sorting {
    neighbor_pairs: 4,
    like_pairs: 3,
    unmixed_agents: 4,
    cluster_count: 4,
    largest_cluster: 3,
  }

  expect measured.like_share() == 0.75
}

test "a divided street stands out from its shuffles" {
  compared = Clustering.of(row("xxxxxxxxxxoooooooooo"), color => color, Baseline { shuffles: 999 })
  share = try compared.like_share
  expect share.observed == 18.0 / 19.0 and share.chance_as_high() < 0.005

  // At random, 9 of the 19 others are alike, and the street has 11 runs of one color.
  expect (share.expected() - 9.0 / 19.0).abs() < 0.015
  expect (compared.cluster_count.expected() - 11.0).abs() < 0.3
  expect compared.cluster_count.observed == 2.0 and compared.cluster_count.chance_as_low() < 0.005
  expect compared.largest_cluster.observed == 10.0 and compared.unmixed_agents.observed == 18.0
}

test "with no neighbors there's no share" {
  expect Clustering.of(row(each("", "x", "x.x")), color => color).like_share is none
}

test "shuffles with no neighbors are left out of the share alone" {
  compared = Clustering.of(row("xx.."), color => color)
  share = try compared.like_share
  expect 0 < share.shuffled.size < 199 and share.expected() == 1.0
  expect compared.cluster_count.shuffled.size == 199
}

test "neighbors who never meet in a shuffle have no share" {
  compared = Clustering.of(row("xx" + ".".repeat(1000)), color => color, Baseline { shuffles: 3 })
  expect compared.cluster_count.shuffled == [2.0, 2.0, 2.0] and compared.like_share is none
}

test "shuffling among the occupied seats keeps a gap that the other shuffles close" {
  street = row("xx.x")
  kept = Clustering.of(street, color => color, Baseline { seats: :occupied })
  expect kept.cluster_count.expected() == 2.0 and kept.cluster_count.spread() == 0.0

  // Half of the time, the vacancy is at one end.
  free = Clustering.of(street, color => color, Baseline { seats: :all })
  expect 1.35 < free.cluster_count.expected() < 1.65
}

test "a crowded place is measured without visiting each pair" {
  crowd = Population.scattered(Places([50_000], []), List.filled_by(50_000, index => index), 1)
  measured = Sorting.of(crowd, agent => agent % 2)
  expect measured.neighbor_pairs == 25_000 * 49_999 and measured.like_pairs == 25_000 * 24_999
}
