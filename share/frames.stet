// A barn's frame: its timbers, the joints between them, and the lifts in which they go up.
import json { Json }
import ./joints { Joint, LiftId, Point, TimberId }

// A bent is a cross-frame. A bay is the timbers that tie two bents together, and hangs on them.
pub data Lift { key id: LiftId, name: Text, hangs_on: List<LiftId> = [] }

// In inches.
pub data Section { width: Int, depth: Int }

pub data Timber {
  key id: TimberId,
  lift: LiftId,
  mark: Text,  // What's written on its end grain, such as 3-04.
  name: Text,
  section: Section,
  start: Point,
  end: Point,
  holder: Text? = none,  // The id of whoever has it on their sawhorses.
  is_replacement: Bool = false,
}

pub data Frame {
  lifts: List<Lift> = [],
  timbers: List<Timber> = [],
  joints: List<Joint> = [],
  order: List<LiftId> = [],
  revision: Size = 0,  // How many changes it has had, which is also the size of its log.
}

// The whole crew may see all of this. No mutation takes one.
pub Frame is Json

pub fn Lift.is_bent(self) -> Bool { @hangs_on.is_empty() }

pub fn Timber.title(self) -> Text { "{@name} {@mark}" }

pub fn Frame.joints_in(self, lift: LiftId) -> List<Joint> {
  @joints.filter(joint => joint.lift == lift)
}

pub fn Frame.joints_of(self, timber: TimberId) -> List<Joint> {
  @joints.filter(joint => joint.joins(timber))
}

// Whether every bay comes after the bents that it hangs on.
pub fn Frame.can_stand(self, order: [LiftId]) -> Bool {
  claim result == @has_bents_first(order)

  for place, id in order {
    if not @lifts[id].hangs_on.all(bent => order[..place].has(bent)) { return false }
  }

  true
}

pub spec fn Frame.has_bents_first(self, order: [LiftId]) -> Bool {
  every place, id in order {
    @lifts.get(id) is some(lift) and every bent in lift.hangs_on {
      any earlier in 0..place { order[earlier] == bent }
    }
  }
}

// What's true of every saved frame.
pub fn Frame.is_sound(self) -> Bool {
  claim result == (@is_well_numbered() and @raises_each_lift_once() and @has_bents_first(@order))

  for id, lift in @lifts {
    if lift.id != id { return false }
  }

  for id, timber in @timbers {
    if timber.id != id { return false }
  }

  for id, joint in @joints {
    (mortised, tenoned) = (joint.mortise.timber, joint.tenon.timber)
    if joint.id != id or joint.lift >= @lifts.size { return false }
    if mortised == tenoned or max(mortised, tenoned) >= @timbers.size { return false }
  }

  @order.all(id => id < @lifts.size)
    and @lifts.all(lift => @order.count(id => id == lift.id) == 1)
    and @can_stand(@order)
}

// Each id is a position in its list, and each joint is in a lift and between two different timbers.
pub spec fn Frame.is_well_numbered(self) -> Bool {
  (every id, lift in @lifts { lift.id == id })
    and (every id, timber in @timbers { timber.id == id })
    and every id, joint in @joints {
      joint.id == id
        and joint.lift < @lifts.size
        and joint.mortise.timber < @timbers.size
        and joint.tenon.timber < @timbers.size
        and joint.mortise.timber != joint.tenon.timber
    }
}

pub spec fn Frame.raises_each_lift_once(self) -> Bool {
  (every id in @order { id < @lifts.size })
    and every lift in @lifts { @order.count(id => id == lift.id) == 1 }
}
