// One patch of gravel: when it was watered, when it was rolled, and which of those passes count.

// The time for which one watering keeps the gravel damp. It includes both ends.
pub data Spell { from: Moment, until: Moment }

// One crossing by the drum, which may or may not count.
pub data Pass { time: Moment, is_too_fast: Bool }

// Passes that don't count are kept too. The truck's log may run behind the roller's, so a watering
// that makes one count can arrive after it.
pub type Patch {
  pub readonly spells: List<Spell> = [],
  pub readonly passes: List<Pass> = [],
  pub readonly counted: Size = 0,
}
  // A pass counts if, and only if, it was slow enough and the gravel was damp.
  claim @counted == @passes.count(pass => {
    not pass.is_too_fast and @spells.any(spell => spell.from <= pass.time <= spell.until)
  })

pub fn Patch.new() -> Patch {
  claim result.spells.is_empty() and result.passes.is_empty()

  Patch {}
}

fn counts(pass: Pass, spells: [Spell]) -> Bool {
  not pass.is_too_fast and spells.any(spell => spell.from <= pass.time <= spell.until)
}

pub fn Patch.roll(edit self, pass: Pass) {
  claim @passes == old @passes + [pass] and @spells == old @spells
  claim old @counted <= @counted <= old @counted + 1

  // Neither racing over gravel nor rolling it dry brings it any closer to done.
  claim if pass.is_too_fast or @spells.all(spell => spell.until < pass.time) {
    @counted == old @counted
  }

  @passes.push(pass)
  if counts(pass, @spells) { @counted += 1 }
}

pub fn Patch.water(edit self, spell: Spell) {
  claim @spells == old @spells + [spell] and @passes == old @passes
  claim @counted >= old @counted

  // Watering afterward doesn't make up for having rolled it dry.
  claim if @passes.all(pass => pass.time < spell.from) { @counted == old @counted }

  @spells.push(spell)
  @counted = @passes.count(pass => counts(pass, @spells))
}

// Returns the last moment at which it's damp, or none if it hasn't been watered.
pub fn Patch.damp_until(self) -> Moment? { @spells.max_by(spell => spell.until)?.until }
