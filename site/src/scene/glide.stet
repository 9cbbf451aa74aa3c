// The traffic moves in ticks, and starts and stops dead. What's drawn glides after it.
import ./pose { Pose }

// The share of the way to its goal that something gliding covers in this time.
pub fn glide_share(seconds: F32) -> F32 { 1 - (-seconds * 7).exp() }

// `pose` chases `lead`, which chases the goal, so a move is eased at both ends.
pub type Glide { pub readonly pose: Pose, lead: Pose }

pub fn Glide.new(pose: Pose) -> Glide { Glide { pose, lead: pose } }

pub fn Glide.chase(edit self, goal: Pose, seconds: F32) {
  share = glide_share(seconds)
  @lead = @lead.mix(goal, share)
  @pose = @pose.mix(@lead, share)
}

// A barge is the same at both ends, so it never has to turn more than a quarter of the way round.
pub fn Glide.chase_either_way(edit self, goal: Pose, seconds: F32) {
  @chase(if goal.facing.dot(@lead.facing) < 0 { goal.reversed() } else { goal }, seconds)
}
