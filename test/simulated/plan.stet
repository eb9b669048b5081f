// Noisy studies of many designs, for the scripts that count how often a test is significant.
import permanova { Covariate, Design, Distances, Options, Study, Trials }
import random
import ./measures { Point, bray_curtis, euclidean, manhattan }

const studies = 1000

// For Bray-Curtis, each measurement stands for a count of about 20, unless it's a count already. A
// shift gives every sample that many of a main species, and the second group has one of its own.
pub type Measure = euclidean | manhattan | bray_curtis

// Where the sites are.
pub type Places =
  | drawn(F64)        // Drawn for each study, with this standard deviation.
  | fixed(List<F64>)  // Taken in turn, for every measurement.
  | own               // Each group has a fixed place of its own at each site, about 5 from 0.

pub type Noise =
  | normal
  | skewed       // Exponential.
  | yes_no(F64)  // 1 with this chance, and otherwise 0.
  | species      // The counts of four species, whose means are the site's `abundances`.

const abundances = [[30, 10, 5, 2], [3, 8, 25, 14], [12, 15, 12, 6]]

// How a subject's visits differ, if it has several.
pub type Revisit =
  | blurred     // Each adds half as much noise again to the subject's.
  | from_first  // Each later one adds half as much again to the first's noise and covariates.
  | from_last   // Each later one adds as much noise again to the one before.

// Each sample includes twice its first covariate. The other covariates have no effect.
pub data Plan {
  counts: List<List<Size>> = [[15, 15]],  // How many subjects of each group each kind of site has.
  rounds: Size = 1,                       // How many sites there are of each kind.
  places: Places = :drawn(0.0),
  site_widths: List<F64> = [1.0],  // Each site's noise is multiplied by one of these, in turn.
  visits: Size = 1,
  revisit: Revisit = :blurred,
  measurements: Size = 1,
  noise: Noise = :normal,
  covariates: Size = 0,    // Each is normal, with a standard deviation of 1.
  first_range: F64 = 1.0,  // The first group's have this one instead.
  deeper: F64 = 0.0,       // How much higher each group's covariates are than the one before's.
  curve: F64 = 0.0,        // This many times the first covariate's square is added too.
  shift: F64 = 0.0,        // Added to the second group.
  width: F64 = 1.0,        // The second group's noise is multiplied by this.

  // Whether the shift and the covariate move every measurement, and not just the first.
  moves_all: Bool = false,
  measure: Measure = :euclidean,
  outliers: Size = 0,  // How many subjects, picked at random, have their first measurement raised.
  raised_by: F64 = 50.0,
  trials: Trials = 400,
}

data Subject { site: Size, group: Size }

fn Plan.subjects(self) -> List<Subject> {
  var subjects = List<Subject>()
  for site in 0..@counts.size * @rounds {
    for group, count in @counts[site % @counts.size] {
      subjects.grow_by(count, Subject { site, group })
    }
  }

  subjects
}

// For each site, where each group is there.
fn Plan.centers(self, edit rng: random.Rng) -> List<List<Point>> {
  groups = @counts[0].size
  List.filled_by(@counts.size * @rounds, site => match @places {
    :drawn(range) => List.filled(groups, List.filled_by(@measurements, _ => range * rng.normal()))
    :fixed(places) => List.filled(groups, List.filled(@measurements, places[site % places.size]))
    :own => List.filled_by(groups, group => {
      var own = random.new(10 * site + group)
      List.filled_by(@measurements, _ => 5.0 * own.normal())
    })
  })
}

// What chance gives one sample, before it's scaled and moved.
data Luck { covariates: List<F64>, noises: List<F64> }

// One for each of a subject's visits.
fn Plan.luck(self, edit rng: random.Rng, site: Size) -> List<Luck> {
  covariates = List.filled_by(@covariates, _ => rng.normal())
  noises = List.filled_by(@measurements, axis => match @noise {
    :normal => rng.normal()
    :skewed => -(1.0 - rng.float()).ln()
    :yes_no(chance) => F64(Int(rng.chance(chance)))
    :species => F64(List.filled_by(2 * abundances[site % 3][axis], _ => rng.below(2)).sum())
  })

  if @visits > 1 and @revisit is :blurred {
    return List.filled_by(@visits, _ => Luck { covariates, noises: blurred(edit rng, noises, 0.5) })
  }

  var all: List<Luck> = [Luck { covariates, noises }]
  for visit in 1..@visits {
    all.push(
      if @revisit is :from_last {
        Luck { covariates, noises: blurred(edit rng, all[visit - 1].noises, 1.0) }
      } else {
        Luck {
          covariates: blurred(edit rng, covariates, 0.5),
          noises: blurred(edit rng, noises, 0.5),
        }
      }
    )
  }

  all
}

fn blurred(edit rng: random.Rng, values: [F64], amount: F64) -> List<F64> {
  values.map(value => value + amount * rng.normal())
}

fn Plan.distance(self, a: Point, b: Point) -> F64 {
  match @measure {
    :euclidean => euclidean(a, b)
    :manhattan => manhattan(a, b)
    :bray_curtis => bray_curtis(a, b)
  }
}

fn Plan.add_effect(self, edit sample: Point, effect: F64) {
  for axis in 0..if @moves_all { sample.size } else { 1 } { sample[axis] += effect }
}

fn Plan.shifted(self, take sample: Point, group: Size) -> Point {
  if @measure is :bray_curtis and @noise is not :species {
    main_species: Point = if group == 1 { [0.0, @shift] } else { [@shift, 0.0] }
    return sample.map(x => max(20.0 + 4.0 * x, 0.0)) + main_species
  }

  if group == 1 { @add_effect(edit sample, @shift) }
  sample
}

fn Plan.draw(self, edit rng: random.Rng) -> Study {
  subjects = @subjects()
  centers = @centers(edit rng)
  outliers = List.filled_by(@outliers, _ => rng.below(subjects.size))
  var samples = List<Point>(), columns = List.filled(@covariates, List<F64>())
  for at, subject in subjects {
    Subject { site, group } = subject
    range = if group == 0 { @first_range } else { 1.0 }
    width = @site_widths[site % @site_widths.size] * if group == 1 { @width } else { 1.0 }
    for luck in @luck(edit rng, site) {
      covariates = luck.covariates.map(own => @deeper * F64(group) + range * own)
      var sample = List.filled_by(
        @measurements,
        axis => centers[site][group][axis] + width * luck.noises[axis],
      )
      if outliers.has(at) { sample[0] += @raised_by }
      if covariates.first() is some(first) {
        @add_effect(edit sample, 2.0 * first + @curve * first * first)
      }

      for column, value in covariates { columns[column].push(value) }
      samples.push(@shifted(sample, group))
    }
  }

  owners = List.filled_by(samples.size, at => at / @visits)
  design = Design(
    owners.map(at => "{subjects[at].group}"),
    owners.map(at => "{subjects[at].site}"),
    owners.map(at => "{at}"),
  )
  Study(Distances.between(samples, (a, b) => @distance(a, b)), design)
    .with_covariates(List.filled_by(columns.size, at => Covariate.numeric("{at}", columns[at])))
}

pub fn groups_differ(study: Study, options: Options) -> Bool {
  study.compare(options).verdict is :significant
}

pub fn spreads_differ(study: Study, options: Options) -> Bool {
  study.compare_spread(options)?.verdict == :significant
}

// Prints how many of the plan's studies something is found in, and returns whether that's from
// `least` to `most`.
pub fn check(
  name: Str,
  plan: Plan,
  is_found: fn(Study, Options) -> Bool,
  least: Int = 0,
  most: Int = studies,
) -> Bool {
  var rng = random.new(1), count = 0
  for seed in 0..studies {
    if is_found(plan.draw(edit rng), Options { trials: plan.trials, seed }) { count += 1 }
  }

  is_right = least <= count <= most
  Console.print("{name}: {count} of {studies}{if is_right { "" } else { ", which is WRONG" }}")
  is_right
}
