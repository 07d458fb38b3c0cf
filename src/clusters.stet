// The fixtures as the picture draws them. Those that are too close to tell apart are drawn as one.
part of plots

// A drawn fixture, and all the weight that it stands for.
pub data Cluster { at: Int, pounds: Pounds }

// Each fixture joins the nearest cluster, or the first of two that are equally near.
pub fn Plot.clusters(self) -> List<Cluster> {
  spec drawn_at = result.map(it => it.at)
  claim every k, cluster in result {
    cluster.pounds.units == weight_nearest(@fixtures, drawn_at, k)
  }

  claim result.sum(it => it.pounds.units) == @fixtures.sum(it => it.pounds.units)

  // None can hide another, since they're at least an inch apart for each ten feet of pipe.
  claim every i in 0..result.size {
    every j in 0..i { 10 * 12 * (result[i].at - result[j].at).abs() >= @length }
  }

  // Each is where a fixture really hangs, and no fixture is drawn that far from its own position.
  claim every cluster in result { @fixtures.any(fixture => fixture.at == cluster.at) }
  claim every fixture in @fixtures {
    result.any(cluster => 10 * 12 * (cluster.at - fixture.at).abs() < @length)
  }

  places = @cluster_places()
  var clusters = places.map(at => Cluster { at, pounds: 0 })
  for i, fixture in @fixtures {
    invariant every k, cluster in clusters {
      cluster.pounds.units == weight_nearest(@fixtures[..i], places, k)
    }

    nearest = places.find_min_by(at => (at - fixture.at).abs()) else panic("a fixture has a place")
    clusters[nearest].pounds += fixture.pounds
  }

  clusters
}

spec fn weight_nearest(fixtures: [Item], places: [Int], k: Int) -> Int {
  fixtures.sum(it => if is_nearest(places, k, it.at) { it.pounds.units } else { 0 })
}

spec fn is_nearest(places: [Int], k: Int, at: Int) -> Bool {
  0 <= k < places.size and every j, other in places {
    (own_gap, other_gap) = ((places[k] - at).abs(), (other - at).abs())
    own_gap < other_gap or own_gap == other_gap and k <= j
  }
}

// The heaviest positions are taken first, so that it's the light fixtures that are drawn out of
// place. They're then drawn in this order, which keeps a small one in front of a big one.
fn Plot.cluster_places(self) -> List<Int> {
  claim every i in 0..result.size {
    every j in 0..i { 120 * (result[i] - result[j]).abs() >= @length }
  }

  claim every place in result { @fixtures.any(fixture => fixture.at == place) }
  claim every fixture in @fixtures {
    result.any(place => 120 * (place - fixture.at).abs() < @length)
  }

  var weights = Map<Int, Pounds>()
  for fixture in @fixtures { weights.get_or_insert(fixture.at, 0) += fixture.pounds }

  heaviest_first = @fixtures.sorted_by(it => (-weights[it.at].units, it.at))
  var places = List<Int>()
  for done, fixture in heaviest_first {
    invariant every it in heaviest_first[..done] {
      places.any(place => 120 * (place - it.at).abs() < @length)
    }

    if not places.any(place => @are_too_close(place, fixture.at)) { places.push(fixture.at) }
  }

  places
}

// This comes to about ten pixels, on any pipe.
fn Plot.are_too_close(self, a: Int, b: Int) -> Bool { 120 * (a - b).abs() < @length }
