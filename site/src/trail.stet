// A scent that spreads from grip to grip, which riders follow to find their way over the raft.
import ./grips { AntId, Grips, ant_count }

pub const out_of_reach = ant_count

// `steps` says how many grips each ant is from the nearest source.
pub type Trail { pub readonly steps: List<Int> = List.filled(ant_count, out_of_reach) }

pub fn Trail.nowhere() -> Trail { Trail {} }

pub fn Trail.to(sources: [AntId], grips: Grips) -> Trail {
  var trail = Trail {}, queue: List<AntId> = sources, done = 0
  for source in sources { trail.steps[source] = 0 }
  while queue.get(done) is some(ant) {
    done += 1
    for other in grips.of(ant) {
      if trail.reaches(other) { continue }
      trail.steps[other] = trail.steps[ant] + 1
      queue.push(other)
    }
  }

  trail
}

pub fn Trail.reaches(self, ant: AntId) -> Bool { @steps[ant] != out_of_reach }

// Whether the trail ends at this ant, so that no other needs it as a way to the source.
pub fn Trail.ends_at(self, ant: AntId, grips: Grips) -> Bool {
  @reaches(ant) and grips.of(ant).all(other => @steps[other] <= @steps[ant])
}
