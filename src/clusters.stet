// The fixtures as the picture draws them. Those that are too close to tell apart are drawn as one.
// Only the picture uses this. The solver and the report keep each fixture where it really hangs.
import ./forces { Pounds }
import ./plots { Item, Length, Plot }

// Two positions are too close if they're less than an inch apart for each ten feet of pipe. Every
// pipe is drawn the same width, so that's always about ten pixels.
fn are_too_close(a: Int, b: Int, length: Length) -> Bool {
  inches_in_ten_feet = 120
  inches_in_ten_feet * (a - b).abs() < length
}

// The same rule, for the claims. It's kept apart, so that a slip in the code can't change them too.
spec fn look_like_one(a: Int, b: Int, length: Int) -> Bool { 10 * 12 * (a - b).abs() < length }

// A drawn fixture, and all the weight that it stands for.
pub data Cluster { at: Int, pounds: Pounds }

// Each fixture joins the nearest cluster, or the first of two that are equally near.
pub fn find(plot: Plot) -> List<Cluster> {
  spec drawn_at = result.map(it => it.at)
  claim every k, cluster in result {
    cluster.pounds.units == weight_joining(plot.fixtures, drawn_at, k)
  }

  claim result.sum(it => it.pounds.units) == plot.fixtures.sum(it => it.pounds.units)

  // None can hide another.
  claim every i in 0..result.size {
    every j in 0..i { not look_like_one(result[i].at, result[j].at, plot.length) }
  }

  // Each is where a fixture really hangs, and no fixture is drawn visibly out of place.
  claim every cluster in result { plot.fixtures.any(fixture => fixture.at == cluster.at) }
  claim every fixture in plot.fixtures {
    result.any(cluster => look_like_one(cluster.at, fixture.at, plot.length))
  }

  places = drawn_places(plot)
  var clusters = places.map(at => Cluster { at, pounds: 0 })
  for i, fixture in plot.fixtures {
    invariant every k, cluster in clusters {
      cluster.pounds.units == weight_joining(plot.fixtures[..i], places, k)
    }

    nearest = places.find_min_by(at => (at - fixture.at).abs()) else panic("a fixture has a place")
    clusters[nearest].pounds += fixture.pounds
  }

  clusters
}

// In hundredths of a pound.
spec fn weight_joining(fixtures: [Item], places: [Int], k: Int) -> Int {
  fixtures.sum(it => if joins(it.at, places, k) { it.pounds.units } else { 0 })
}

// A fixture at `at` belongs to the cluster at `places[k]`.
spec fn joins(at: Int, places: [Int], k: Int) -> Bool {
  0 <= k < places.size and every j, other in places {
    (own_gap, other_gap) = ((places[k] - at).abs(), (other - at).abs())
    own_gap < other_gap or own_gap == other_gap and k <= j
  }
}

// The heaviest positions are taken first, so that it's the light fixtures that are drawn out of
// place. They're then drawn in this order, which keeps a small one in front of a big one.
fn drawn_places(plot: Plot) -> List<Int> {
  claim every i in 0..result.size {
    every j in 0..i { not look_like_one(result[i], result[j], plot.length) }
  }

  claim every place in result { plot.fixtures.any(fixture => fixture.at == place) }
  claim every fixture in plot.fixtures {
    result.any(place => look_like_one(place, fixture.at, plot.length))
  }

  var weights = Map<Int, Pounds>()
  for fixture in plot.fixtures { weights.get_or_insert(fixture.at, 0) += fixture.pounds }

  heaviest_first = plot.fixtures.sorted_by(it => (-weights[it.at].units, it.at))
  var places = List<Int>()
  for done, fixture in heaviest_first {
    invariant every it in heaviest_first[..done] {
      places.any(place => look_like_one(place, it.at, plot.length))
    }

    if not places.any(place => are_too_close(place, fixture.at, plot.length)) {
      places.push(fixture.at)
    }
  }

  places
}
