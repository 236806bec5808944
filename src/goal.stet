// What a challenge can ask of a composition, and how a composition measures up so far.
part proofs/goal

import ./composition { Composition, count_by_hand }
import ./row { Bell, Row }
import ./touch { Touch }
import ./tunes

// Places count from 1 here, as they do for the player.
pub type Goal =
  | length(changes: Size)
  | rings(Row)
  | keeps_to(novice: Bell, first_place: Size, last_place: Size)
  | hunts(novice: Bell)
  | by_hand_at_most(changes: Size)

// A goal is `open` if more rows could still decide it. One that's `missed` needs an undo.
pub type Progress = open | met | missed

pub fn Goal.progress(self, composition: Composition) -> Progress {
  claim if composition.touch.is_home() { (result == :met) == @is_met_by(composition) }

  touch = composition.touch
  is_home = touch.is_home()
  match self {
    :length(changes) => {
      if is_home and touch.length() == changes { return :met }
      if is_home or touch.length() >= changes { :missed } else { :open }
    }
    :rings(row) => if touch.has(row) { :met } else if is_home { :missed } else { :open }
    :keeps_to(novice, first, last) => {
      limit_progress(touch.rows.all(row => first <= row.place_of(novice) + 1 <= last), is_home)
    }
    :hunts(novice) => limit_progress(plain_hunts(touch, novice), is_home)
    :by_hand_at_most(changes) => limit_progress(composition.changes_by_hand() <= changes, is_home)
  }
}

// A limit has to hold all the way home.
fn limit_progress(holds: Bool, is_home: Bool) -> Progress {
  if not holds { :missed } else if is_home { :met } else { :open }
}

// A hunting bell goes around a loop: out through every place, and then back in through every place.
// It can join that loop on its way out or on its way in.
fn plain_hunts(touch: Touch, novice: Bell) -> Bool {
  require novice <= touch.stage

  claim result == is_plain_hunt(touch, novice)

  proof hunts_go_around(touch, novice)
  follows_hunt(touch, novice, novice - 1) or follows_hunt(touch, novice, 2 * touch.stage - novice)
}

fn follows_hunt(touch: Touch, novice: Bell, first_step: Int) -> Bool {
  require novice <= touch.stage, 0 <= first_step < 2 * touch.stage

  claim result == goes_around(path_of(touch, novice), touch.stage, first_step)

  steps = 2 * touch.stage
  for number, row in touch.rows {
    step = (first_step + number) % steps
    if row.place_of(novice) != min(step, steps - 1 - step) { return false }
  }

  true
}

// Plain hunting, as the bell's ringer sees it. They only stay in a place at the front or the back,
// and are never where they were two rows ago, so they can't turn in the middle or linger at an end.
pub spec fn is_plain_hunt(touch: Touch, novice: Bell) -> Bool {
  rows = touch.rows
  every n in 1..rows.size {
    every place in 0..touch.stage {
      if rows[n].bells[place] == novice {
        (rows[n - 1].bells[place] != novice or place == 0 or place == touch.stage - 1)
          and (n == 1 or rows[n - 2].bells[place] != novice)
      }
    }
  }
}

pub spec fn Goal.is_met_by(self, composition: Composition) -> Bool {
  rows = composition.touch.rows
  match self {
    :length(changes) => rows.size == changes + 1
    :rings(row) => rows.has(row)
    :keeps_to(novice, first, last) => every row in rows {
      every place in 0..row.bells.size {
        if row.bells[place] == novice { first <= place + 1 <= last }
      }
    }
    :hunts(novice) => is_plain_hunt(composition.touch, novice)
    :by_hand_at_most(changes) => count_by_hand(composition.blocks, rows.size - 1) <= changes
  }
}

pub fn are_all_met(goals: [Goal], composition: Composition) -> Bool {
  claim result
    == (composition.touch.is_home() and every goal in goals { goal.is_met_by(composition) })

  composition.touch.is_home() and goals.all(goal => goal.progress(composition) == :met)
}

pub fn Goal.description(self) -> Text {
  match self {
    :length(changes) => "Home in {changes} changes"
    :rings(row) => "{tunes.name_of(row) else "The row"} {row.digits()}"
    :keeps_to(novice, first, last) if first == last => "Bell {novice} stays in place {first}"
    :keeps_to(novice, first, last) => "Bell {novice} in places {first}-{last}"
    :hunts(novice) => "Bell {novice} plain hunts"
    :by_hand_at_most(changes) => "At most {changes} by hand"
  }
}
