// A barn's frame: its timbers, the joints between them, and the lifts in which they go up.
import json { Json }
import ./joints { Joint, LiftId, Point, TimberId }

// A bent is a cross-frame. A bay is the timbers that tie two bents together, and hangs on them.
pub data Lift { key id: LiftId, name: Text, hangs_on: List<LiftId> = [] }

// In inches.
pub data Section { width: Int, depth: Int }

pub data Timber {
  key id: TimberId,
  lift: LiftId,
  mark: Text,  // What's written on its end grain, such as 3-04.
  name: Text,
  section: Section,
  start: Point,
  end: Point,
  holder: Text? = none,  // The id of whoever has it on their sawhorses.
  is_replacement: Bool = false,
}

pub data Frame {
  lifts: List<Lift> = [],
  timbers: List<Timber> = [],
  joints: List<Joint> = [],
  order: List<LiftId> = [],
  revision: Size = 0,  // How many changes it has had, which is also the size of its log.
}

// The whole crew may see all of this. No mutation takes one.
pub Frame is Json

pub fn Lift.is_bent(self) -> Bool { @hangs_on.is_empty() }

pub fn Timber.title(self) -> Text { "{@name} {@mark}" }

pub fn Frame.joints_in(self, lift: LiftId) -> List<Joint> {
  @joints.filter(joint => joint.lift == lift)
}

pub fn Frame.joints_of(self, timber: TimberId) -> List<Joint> {
  @joints.filter(joint => joint.joins(timber))
}

// Whether every bay comes after the bents that it hangs on.
pub fn Frame.can_stand(self, order: [LiftId]) -> Bool {
  for place, id in order {
    if not @lifts[id].hangs_on.all(bent => order[..place].has(bent)) { return false }
  }

  true
}
