// A barn's frame: its timbers, the joints between them, and the lifts in which they go up.
import json { Json }
import ./joints { Joint, JointId, LiftId, Point, Side, TimberId }

// What goes up at one time. A bent is a cross-frame, and a bay is the timbers that tie two bents
// together. A lift hangs on the earlier ones that its joints reach into, as a bay does on its
// bents.
pub data Lift { key id: LiftId, name: Text, hangs_on: List<LiftId> = [] }

// In inches.
pub data Section { width: Int, depth: Int }

pub data Timber {
  key id: TimberId,
  lift: LiftId,
  mark: Text,  // What's written on its end grain, such as 3-04.
  name: Text,
  section: Section,
  start: Point,
  end: Point,
  holder: Text? = none,  // The id of whoever has it on their sawhorses.
  is_replacement: Bool = false,
}

pub data Frame {
  lifts: List<Lift> = [],
  timbers: List<Timber> = [],
  joints: List<Joint> = [],
  order: List<LiftId> = [],
  revision: Size = 0,  // How many changes it has had, which is also the size of its log.
}

// The whole crew may see all of this. No mutation takes one.
pub Frame is Json

pub fn Timber.title(self) -> Text { "{@name} {@mark}" }

pub fn Frame.joints_in(self, lift: LiftId) -> List<Joint> {
  @joints.filter(joint => joint.lift == lift)
}

pub fn Frame.joints_of(self, timber: TimberId) -> List<Joint> {
  @joints.filter(joint => joint.joins(timber))
}

// Whether every lift comes after those that it hangs on.
pub fn Frame.can_stand(self, order: [LiftId]) -> Bool {
  claim result == @has_supports_first(order)

  for place, id in order {
    if not @lifts[id].hangs_on.all(support => order[..place].has(support)) { return false }
  }

  true
}

pub spec fn Frame.has_supports_first(self, order: [LiftId]) -> Bool {
  every place, id in order {
    @lifts.get(id) is some(lift) and every support in lift.hangs_on {
      any earlier in 0..place { order[earlier] == support }
    }
  }
}

// What's true of every saved frame.
pub fn Frame.is_sound(self) -> Bool {
  spec is_in_order = @raises_each_lift_once() and @has_supports_first(@order)
  claim result == (@is_well_numbered() and @hangs_by_its_joints() and is_in_order)

  for id, lift in @lifts {
    if lift.id != id { return false }
  }

  for id, timber in @timbers {
    if timber.id != id { return false }
  }

  for id, joint in @joints {
    (mortised, tenoned) = (joint.mortise.timber, joint.tenon.timber)
    if joint.id != id or joint.lift >= @lifts.size { return false }
    if mortised == tenoned or max(mortised, tenoned) >= @timbers.size { return false }
    if not (@is_up_by(mortised, joint.lift) and @is_up_by(tenoned, joint.lift)) { return false }
  }

  @order.all(id => id < @lifts.size)
    and @lifts.all(lift => @order.count(id => id == lift.id) == 1)
    and @can_stand(@order)
}

fn Frame.is_up_by(self, timber: TimberId, lift: LiftId) -> Bool {
  @timbers[timber].lift == lift or @lifts[lift].hangs_on.has(@timbers[timber].lift)
}

// Each of a joint's timbers is in the joint's lift, or in one that this hangs on.
pub spec fn Frame.hangs_by_its_joints(self) -> Bool {
  every joint in @joints {
    every side: Side {
      @timbers.get(joint.half(side).timber) is some(timber)
        and @lifts.get(joint.lift) is some(lift)
        and (timber.lift == joint.lift or lift.hangs_on.has(timber.lift))
    }
  }
}

// Nobody is sent to close a joint while one of its timbers is still on the ground.
pub proof fn no_joint_comes_before_its_timbers(frame: Frame, id: JointId, side: Side, place: Size) {
  require frame.is_sound() and id < frame.joints.size
  require frame.order.get(place) == frame.joints[id].lift
  claim frame.order[..place + 1].has(frame.timbers[frame.joints[id].half(side).timber].lift)
}

// Each id is a position in its list, and each joint is in a lift and between two different timbers.
pub spec fn Frame.is_well_numbered(self) -> Bool {
  (every id, lift in @lifts { lift.id == id })
    and (every id, timber in @timbers { timber.id == id })
    and every id, joint in @joints {
      joint.id == id
        and joint.lift < @lifts.size
        and joint.mortise.timber < @timbers.size
        and joint.tenon.timber < @timbers.size
        and joint.mortise.timber != joint.tenon.timber
    }
}

pub spec fn Frame.raises_each_lift_once(self) -> Bool {
  (every id in @order { id < @lifts.size })
    and every lift in @lifts { @order.count(id => id == lift.id) == 1 }
}
