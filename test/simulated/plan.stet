// Noisy studies of many designs, for the scripts that count how often a test is significant.
import permanova { Covariate, Design, Distances, Options, Study }
import random
import ./measures { Point, bray_curtis, euclidean, manhattan }

const studies = 1000

// For Bray-Curtis, each measurement stands for a count of about 20. A shift gives every sample that
// many of a main species, and the second group has one of its own.
pub type Measure = euclidean | manhattan | bray_curtis

// Each sample's first measurement includes twice its first covariate. The other covariates have no
// effect.
pub data Plan {
  counts: List<List<Size>> = [[15, 15]],  // How many subjects of each group each kind of site has.
  rounds: Size = 1,                       // How many sites there are of each kind.
  site_range: F64 = 0.0,                  // The standard deviation of the sites' places.
  visits: Size = 1,                       // Each adds half as much noise again.
  measurements: Size = 1,
  chance_of_yes: F64? = none,  // If there's one, a subject's noise is 1 or 0, and not normal.
  covariates: Size = 0,        // Each is normal, with a standard deviation of 1.
  deeper: F64 = 0.0,           // How much higher each group's covariates are than the one before's.
  shift: F64 = 0.0,            // Added to the second group's first measurement.
  width: F64 = 1.0,            // The second group's noise is multiplied by this.
  measure: Measure = :euclidean,
  outliers: Size = 0,  // How many subjects, picked at random, have that measurement raised.
  raised_by: F64 = 50.0,
}

data Subject { site: Size, group: Size }

fn Plan.subjects(self) -> List<Subject> {
  var subjects = List<Subject>()
  for site in 0..@counts.size * @rounds {
    for group, count in @counts[site % @counts.size] {
      subjects.grow_by(count, Subject { site, group })
    }
  }

  subjects
}

fn Plan.noise(self, edit rng: random.Rng) -> F64 {
  if @chance_of_yes is some(chance) { F64(Int(rng.chance(chance))) } else { rng.normal() }
}

fn Plan.distance(self, a: Point, b: Point) -> F64 {
  match @measure {
    :euclidean => euclidean(a, b)
    :manhattan => manhattan(a, b)
    :bray_curtis => bray_curtis(a, b)
  }
}

fn Plan.shifted(self, take sample: List<F64>, group: Size) -> List<F64> {
  if @measure is :bray_curtis {
    main_species: List<F64> = if group == 1 { [0.0, @shift] } else { [@shift, 0.0] }
    return sample.map(x => max(20.0 + 4.0 * x, 0.0)) + main_species
  }

  if group == 1 { sample[0] += @shift }
  sample
}

fn Plan.draw(self, edit rng: random.Rng) -> Study {
  subjects = @subjects()
  centers = List.filled_by(@counts.size * @rounds, _ => {
    List.filled_by(@measurements, _ => @site_range * rng.normal())
  })

  outliers = List.filled_by(@outliers, _ => rng.below(subjects.size))
  var samples = List<List<F64>>(), columns = List.filled(@covariates, List<F64>())
  for at, subject in subjects {
    covariates = columns.map(_ => @deeper * F64(subject.group) + rng.normal())
    noises = List.filled_by(@measurements, _ => @noise(edit rng))
    for _ in 0..@visits {
      var sample = noises.map(noise => if @visits > 1 { noise + 0.5 * rng.normal() } else { noise })
      width = if subject.group == 1 { @width } else { 1.0 }
      for axis, edit x in sample { x = centers[subject.site][axis] + width * x }
      if outliers.has(at) { sample[0] += @raised_by }
      if @covariates > 0 { sample[0] += 2.0 * covariates[0] }
      for column, value in covariates { columns[column].push(value) }
      samples.push(@shifted(sample, subject.group))
    }
  }

  owners = List.filled_by(samples.size, at => at / @visits)
  design = Design(
    owners.map(at => "{subjects[at].group}"),
    owners.map(at => "{subjects[at].site}"),
    owners.map(at => "{at}"),
  )
  Study(Distances.between(samples, (a, b) => @distance(a, b)), design)
    .with_covariates(List.filled_by(columns.size, at => Covariate.numeric("{at}", columns[at])))
}

pub fn spreads_differ(study: Study, options: Options) -> Bool {
  study.compare_spread(options)?.verdict == :significant
}

// Prints how many of the plan's studies something is found in, and returns whether that's from
// `least` to `most`.
pub fn check(
  name: Str,
  plan: Plan,
  is_found: fn(Study, Options) -> Bool,
  least: Int = 0,
  most: Int = studies,
) -> Bool {
  var rng = random.new(1), count = 0
  for seed in 0..studies {
    if is_found(plan.draw(edit rng), Options { trials: 400, seed }) { count += 1 }
  }

  is_right = least <= count <= most
  Console.print("{name}: {count} of {studies}{if is_right { "" } else { ", which is WRONG" }}")
  is_right
}
