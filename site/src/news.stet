// What the page says about the world.
import ./colony { Census, Role }
import ./stones { Obstacle }
import ./world { World }

// A melting tower has made a raft once there are more than this many ants in the hull.
const least_raft = 30

// `your_ant` says where the painted ant is, if there is one.
pub data News {
  headline: Text,
  your_ant: Text?,
  census: Census,
  is_raining: Bool,
  refusal: Obstacle?,
}

// The page reads the news five times a second, which is as fast as the tally can be read. It does
// so on steps when the raft has just found its heart, or ants that had joined since would count as
// strays.
pub fn is_news_due(world: World) -> Bool { world.ants.steps % 12 == 1 }

pub fn News.of(world: World) -> News {
  News {
    headline: headline(world),
    your_ant: world.paint.map(paint => whereabouts(paint.role)),
    census: world.ants.census,
    is_raining: world.weather.is_raining(),
    refusal: world.stones.refusal,
  }
}

table whereabouts(role: Role) -> Text {
  :hull      => "Your ant is in the hull."
  :riding(_) => "Your ant is riding."
  :swimming  => "Your ant is swimming."
  :ashore    => "Your ant is ashore."
}

fn headline(world: World) -> Str {
  (census, has_tower) = (world.ants.census, world.shore.tower is not none)
  if world.weather.is_raining() {
    if not has_tower { return "The rain raises the water." }
    return if census.hull > least_raft {
      "The tower melts into a raft."
    } else {
      "Rain! They gather up their young."
    }
  }

  if world.raft.moorings.holds.first() is some(hold) {
    return if hold.stem is none {
      "An arm holds! They climb ashore."
    } else {
      "They've caught your stem!"
    }
  }

  if has_tower {
    return if census.hull > 0 {
      "The rest paddle for the bank."
    } else {
      "Ashore, in a trembling tower."
    }
  }

  if world.raft.scouts.visit is not none { return "Only a stone. They look further." }
  if world.raft.has_parted(world.ants) { return "The raft has parted, and the pieces paddle back." }
  if not world.weather.allows_landing() { return "They ride out the flood." }
  if world.raft.lure is not none { return "An arm reaches for your stem." }
  "Adrift, and reaching for a bank."
}
