// Counts how often each test is significant in noisy studies with covariates. METHODS.md gives the
// counts.
import permanova { Options, Study }
import ./simulated/plan { Plan, check, groups_differ, spreads_differ }

fn second_is_wider(study: Study, options: Options) -> Bool {
  spread = study.compare_spread(options) else panic("the groups are large enough")
  spread.verdict is :significant and spread.scatters[0].group == "1"
}

// The names call the first group a, and the second b.
fn main() -> u8 {
  alike = Plan { measurements: 4, covariates: 1, moves_all: true, revisit: :from_first }
  deeper = Plan { ..alike, deeper: 1.5 }
  curved = Plan { ..deeper, first_range: 2.0, curve: 0.5 }
  wide = Plan { ..alike, first_range: 3.0 }
  small = Plan { ..alike, counts: [[10, 10]], measurements: 30, covariates: 3, first_range: 5.0 }
  five_sites = Plan { ..small, counts: [[2, 2]], rounds: 5 }
  results = [
    check("b is deeper", deeper, groups_differ, most: 80),
    check("b is far deeper", Plan { ..alike, deeper: 5.0 }, groups_differ, most: 80),
    check("b is deeper, three visits", Plan { ..deeper, visits: 3 }, groups_differ, most: 100),
    check("small", small, groups_differ, most: 80),
    check("b is deeper, curved", curved, groups_differ, least: 100),
    check("b is shifted", Plan { ..alike, shift: 0.8 }, groups_differ, least: 900),
    check("spread, b is deeper", deeper, spreads_differ, most: 80),
    check("spread, a ranges widely", wide, spreads_differ, most: 80),
    check("spread, small", small, spreads_differ, most: 120),
    check("spread, small, three visits", Plan { ..small, visits: 3 }, spreads_differ, most: 120),
    check("spread, small, five sites", five_sites, spreads_differ, most: 120),
    check("spread, six covariates", Plan { ..small, covariates: 6 }, spreads_differ, most: 160),
    check("spread, b is noisier", Plan { ..wide, width: 2.0 }, second_is_wider, least: 950),
  ]

  if results.has(false) { 1 } else { 0 }
}
