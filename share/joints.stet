// The work on one joint. Its mortise and its tenon are each laid out, checked and cut, and then the
// pair is test-fitted.
import ./refusals { Refusal }
import ./step_kinds { StepKind }

// An id is a position in one of the frame's lists.
pub type LiftId = Size
pub type TimberId = Size
pub type JointId = Size

// In inches: x is across the barn, y along it, and z up.
pub data Point { x: Int, y: Int, z: Int }

// Who recorded a step, by their id, and when.
pub data Stamp { by: Text, at: Moment }

pub type Side = mortise | tenon
pub type Step = laid_out(Side) | checked(Side) | cut(Side) | fitted

pub fn Side.other(self) -> Side {
  if self is :mortise { :tenon } else { :mortise }
}

// A test fit is of both sides, so it has none.
pub fn Step.side(self) -> Side? {
  match self {
    :laid_out(side) | :checked(side) | :cut(side) => side
    :fitted => none
  }
}

pub table Step.kind(self) -> StepKind {
  :laid_out(_) => :laid_out
  :checked(_)  => :checked
  :cut(_)      => :cut
  :fitted      => :fitted
}

// In an order in which they can be done.
pub const all_steps: List<Step> = [
  :laid_out(:mortise),
  :laid_out(:tenon),
  :checked(:mortise),
  :checked(:tenon),
  :cut(:mortise),
  :cut(:tenon),
  :fitted,
]

// A mortise or a tenon. No value of this type can have a layout that its own author checked, or a
// cut without a check, so none can be saved.
pub data Half {
  timber: TimberId,
  laid_out: Stamp? = none,
  checked: Stamp? = none,
  cut: Stamp? = none,
}
  where (checked is none or (laid_out is not none and laid_out?.by != checked?.by))
    and (cut is none or checked is not none)

// `lift` is the one that closes the joint.
pub data Joint {
  key id: JointId,
  lift: LiftId,
  at: Point,
  mortise: Half,
  tenon: Half,
  fitted: Stamp? = none,
} where fitted is none or (mortise.cut is not none and tenon.cut is not none)

pub fn Joint.half(self, side: Side) -> read Half {
  match side {
    :mortise => @mortise
    :tenon => @tenon
  }
}

pub fn Joint.stamp(self, step: Step) -> Stamp? {
  match step {
    :laid_out(side) => @half(side).laid_out
    :checked(side) => @half(side).checked
    :cut(side) => @half(side).cut
    :fitted => @fitted
  }
}

pub fn Joint.has(self, step: Step) -> Bool { @stamp(step) is not none }

pub fn Joint.record_refusal(self, step: Step, by: Str) -> Refusal? {
  // Nothing counts twice, and nobody checks their own layout.
  claim if @has(step) { result == :already_recorded }
  claim if step is :checked(side) and not @has(step) {
    (result is none) == (@half(side).laid_out is some(layout) and layout.by != by)
  }

  // Whoever asks, any other step is accepted as soon as what it follows is done.
  claim if not @has(step) {
    match step {
      :laid_out(_) => result is none
      :checked(_) => true
      :cut(side) => (result is none) == (@half(side).checked is not none)
      :fitted => (result is none) == every side: Side { @half(side).cut is not none }
    }
  }

  if @has(step) { return :already_recorded }
  match step {
    :checked(side) if not @has(:laid_out(side)) => :not_laid_out
    :checked(side) if @half(side).laid_out?.by == by => :own_layout
    :cut(side) if not @has(:checked(side)) => :not_checked
    :fitted if @mortise.cut is none or @tenon.cut is none => :not_cut
    else => none
  }
}

pub fn Joint.take_back_refusal(self, step: Step) -> Refusal? {
  if not @has(step) { return :not_recorded }
  match step {
    :laid_out(side) if @has(:checked(side)) => :built_on
    :checked(side) if @has(:cut(side)) => :built_on
    :cut(_) if @has(:fitted) => :built_on
    else => none
  }
}

// Records a step, or with no stamp, takes it back.
pub fn Joint.with_stamp(self, step: Step, stamp: Stamp?) -> Joint {
  require if stamp is some(signed) {
    @record_refusal(step, signed.by) is none
  } else {
    @take_back_refusal(step) is none
  }

  claim result.stamp(step) == stamp
  claim every other: Step { other == step or result.stamp(other) == @stamp(other) }

  // So a step that isn't refused can't break the `where` of a Half or a Joint.
  claim never panics

  match step {
    :laid_out(:mortise) => Joint { ..self, mortise: Half { ..@mortise, laid_out: stamp } }
    :checked(:mortise) => Joint { ..self, mortise: Half { ..@mortise, checked: stamp } }
    :cut(:mortise) => Joint { ..self, mortise: Half { ..@mortise, cut: stamp } }
    :laid_out(:tenon) => Joint { ..self, tenon: Half { ..@tenon, laid_out: stamp } }
    :checked(:tenon) => Joint { ..self, tenon: Half { ..@tenon, checked: stamp } }
    :cut(:tenon) => Joint { ..self, tenon: Half { ..@tenon, cut: stamp } }
    :fitted => Joint { ..self, fitted: stamp }
  }
}

pub fn Joint.joins(self, timber: TimberId) -> Bool {
  @mortise.timber == timber or @tenon.timber == timber
}

pub fn Joint.side_of(self, timber: TimberId) -> Side? {
  Side.all.first_where(side => @half(side).timber == timber)
}

// The joint as it is once `timber` has been replaced by a fresh stick.
pub fn Joint.without_work_on(self, timber: TimberId) -> Joint {
  Joint {
    ..self,
    mortise: if @mortise.timber == timber { Half { timber } } else { @mortise },
    tenon: if @tenon.timber == timber { Half { timber } } else { @tenon },
    fitted: if @joins(timber) { none } else { @fitted },
  }
}
