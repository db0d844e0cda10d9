// Mends a *hop*, which is a small jump forward, as when a watch catches up after a bridge.
import ./jumps
import ./recording { Sample, max_hop_mm }

// Only a run's first jump is mended. That can't depend on whether another jump follows, or adding
// rows to a run could take its best away.
fn leg_to_mend(samples: [Sample]) -> Size? {
  leg = try jumps.find(samples).find(true)
  (from, to) = (samples[leg], samples[leg + 1])
  if 0 < to.mm - from.mm <= max_hop_mm and not from.is_paused { leg } else { none }
}

// Takes the hop's meters off every sample after it. Give it a whole run, with its wobbles held.
pub fn mended(samples: [Sample]) -> List<Sample> {
  require samples.all(sample => sample.mm >= 0)

  var taken = copy samples
  leg = leg_to_mend(samples) else return taken
  hop_mm = samples[leg + 1].mm - samples[leg].mm
  for at in leg + 1..taken.size { taken[at].mm -= hop_mm }

  taken
}
