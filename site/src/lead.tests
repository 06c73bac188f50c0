// How far the view has carried the hand away from where the stem is going.
pub fn left_behind(lead: Lead) -> Vec2 { lead.slack - lead.pull }
