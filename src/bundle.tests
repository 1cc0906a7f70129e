import ./pairs { Wear }
import ./samples { evidence_of, history_of, random_evidence, seen }

fn expect_each_pair_once(scale: Scale, evidence: Evidence) {
  var counts = Map<Wear, Int>()
  for one in bundles(scale, evidence) {
    for stage in one.stages {
      for at in stage.first_block..stage.end_block {
        for row in one.blocks[at] {
          for lane, gap in row {
            if gap == 0 { continue }
            expect gap % one_pair <= one.longest_days[at]
            from = scale.condition(one.stages[1].states[lane])
            wear = Wear { from, to: scale.condition(stage.states[lane]), days: gap % one_pair }
            counts.get_or_insert(wear, 0) += gap / one_pair
          }
        }
      }
    }
  }

  expect counts == Map.of(evidence.observations(), alike => (alike.wear, alike.count))
}

test "the bundles hold each used pair once" (seed: u32, kinds: u8, scale: Scale) {
  expect_each_pair_once(scale, random_evidence(scale, kinds, seed))
}

test "many pairs with few moves get bundles of their own" {
  scale = Scale { worst: 2 }
  evidence = random_evidence(scale, 4000, 1)
  expect bundles(scale, evidence).size > 2
  expect_each_pair_once(scale, evidence)
}

test "more like pairs than one gap can count are split among several" {
  scale = Scale { worst: 2 }
  wagon = history_of([seen(0, scale.condition(0)), seen(9, scale.condition(3))])
  expect_each_pair_once(scale, evidence_of(List.filled(each(512, 513, 1023, 1024, 2500), wagon)))
}
