// How far the player has got with her errands. This is what's saved.
import json { Json }
import ./family { Id }

pub type Stars = Int where 1 <= it <= 3

// `earned` has the stars for each dish that has arrived. `asked` and `refused` are for this errand.
pub type Progress {
  pub readonly errand: Size = 0,
  pub readonly earned: List<Stars> = [],
  pub readonly asked: List<Id> = [],
  pub readonly refused: List<Id> = [],
}
  // No errand is skipped, and none is paid for twice.
  claim @earned.size == @errand or @earned.size == @errand + 1
  // Only an offer earns stars, and those that have been earned are never changed or lost.
  claim every method except [offer] { @earned == old @earned }
  claim every method except [take_next_errand] { @errand == old @errand }

pub Progress is Json

pub fn Progress.new() -> Progress { Progress {} }

pub fn Progress.is_delivered(self) -> Bool {
  claim result == (@earned.size == @errand + 1)

  @earned.size > @errand
}

// Each wrong guest costs a star, and so does every second question. Getting there is worth one.
pub fn Progress.stars(self) -> Stars { max(3 - Int(@refused.size) - @asked.size / 2, 1) }

// Asking the same guest again is free.
pub fn Progress.ask(edit self, guest: Id) {
  claim @refused == old @refused
  claim if old @is_delivered() or old @asked.has(guest) {
    @asked == old @asked
  } else {
    @asked == old @asked + [guest]
  }

  if not @is_delivered() and not @asked.has(guest) { @asked.push(guest) }
}

pub fn Progress.offer(edit self, guest: Id, target: Id) {
  claim @is_delivered() == (old @is_delivered() or guest == target)
  claim if old @is_delivered() { identical(self, old self) }
  claim if guest == target and not old @is_delivered() {
    @earned == old @earned + [old @stars()]
  } else {
    @earned == old @earned
  }

  claim @asked == old @asked
  claim if guest == target or old @is_delivered() or old @refused.has(guest) {
    @refused == old @refused
  } else {
    @refused == old @refused + [guest]
  }

  if @is_delivered() { return }
  if guest == target {
    @earned.push(@stars())
  } else if not @refused.has(guest) {
    @refused.push(guest)
  }
}

pub fn Progress.take_next_errand(edit self) {
  claim if old @is_delivered() {
    @errand == old @errand + 1 and @asked.is_empty() and @refused.is_empty()
  } else {
    identical(self, old self)
  }

  if @is_delivered() { self = Progress { errand: @earned.size, earned: @earned } }
}
