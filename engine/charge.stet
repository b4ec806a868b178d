// The charge in the shared supply.
//
// Each part has a reserve, which both towers draw on. The charger fills the melody's first, and the
// accompaniment's only with what overflows, so accompaniment can never make the melody sag. When
// the melody does sag, accompaniment sags with it.

import ./rig { Supply, Width }
import ./score { Part }

// In thousandths. A pulse takes `width * strength` units of charge.
pub const full_strength = 1000
pub type Strength = Int where 0 <= it <= full_strength

pub type Charge {
  pub readonly supply: Supply,
  pub readonly melody: Size,
  pub readonly accompaniment: Size,
} where melody <= capacity(supply) and accompaniment <= capacity(supply)

fn capacity(supply: Supply) -> Size { supply.reserve * full_strength }

// The supply starts full.
pub fn Charge.new(supply: Supply) -> Charge {
  Charge { supply, melody: capacity(supply), accompaniment: capacity(supply) }
}

pub fn Charge.wait(edit self, micros: Size) {
  // No charge comes from nowhere.
  claim @melody + @accompaniment <= old @melody + old @accompaniment + micros * @supply.recharge

  // None is lost either, until both reserves are full.
  claim @total() == min((old self).total() + micros * @supply.recharge, 2 * @supply.reserve * 1000)

  // The melody gets all that it has room for, whatever the accompaniment has used.
  claim @melody == min(old @melody + micros * @supply.recharge, @supply.reserve * 1000)

  full = capacity(@supply)
  room = 2 * full - @melody - @accompaniment

  // A microsecond in each millisecond is a unit in each microsecond. The first `min` can't change
  // the answer, and keeps a long silence from overflowing.
  gained = min(min(micros, room) * @supply.recharge, room)
  to_melody = min(gained, full - @melody)
  @melody += to_melody
  @accompaniment += gained - to_melody
}

// Powers a pulse, and returns its strength. That's full until the part's reserve or the melody's is
// half empty, and then falls with the emptier one.
pub fn Charge.draw(edit self, part: Part, width: Width) -> Strength {
  // A pulse is paid for in full, and from its own part's reserve.
  claim @melody == old @melody - if part is :melody { width * result } else { 0 }
  claim @accompaniment == old @accompaniment - if part is :melody { 0 } else { width * result }

  // A pulse is only weakened if its reserve or the melody's is under half full, or couldn't pay for
  // it.
  spec own = if part is :melody { old @melody } else { old @accompaniment }
  spec least = min(own, old @melody)
  claim (result == 1000) == (least >= @supply.reserve * 500 and least >= width * 1000)
  claim result
    == min(strength_from(own, width, @supply), strength_from(old @melody, width, @supply))

  as_melody = strength_from(@melody, width, @supply)
  edit stored = if part is :melody { @melody } else { @accompaniment }
  strength = min(strength_from(stored, width, @supply), as_melody)
  stored -= width * strength
  strength
}

pub fn strength_from(stored: Size, width: Width, supply: Supply) -> Strength {
  claim never panics
  claim width * result <= stored

  var strength = full_strength
  if 2 * stored < capacity(supply) { strength = 2 * stored / supply.reserve }
  if width * strength > stored { strength = stored / width }
  strength
}

// What both reserves hold.
pub spec fn Charge.total(self) -> Int { @melody + @accompaniment }
