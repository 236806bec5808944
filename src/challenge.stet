// The challenges, from easiest to hardest. words.tests has a solution to each.
import ./composition { Composition }
import ./goal { Goal, are_all_met }
import ./row { Row, Stage }

pub data Challenge { title: Text, stage: Stage, brief: Text, goals: List<Goal> }

pub fn Challenge.is_solved_by(self, composition: Composition) -> Bool {
  claim result
    == (composition.touch.stage == @stage
      and composition.touch.is_home()
      and every goal in @goals { goal.is_met_by(composition) })

  composition.touch.stage == @stage and are_all_met(@goals, composition)
}

pub fn solved_by(composition: Composition) -> List<Challenge> {
  challenges.filter(challenge => challenge.is_solved_by(composition))
}

fn rings(digits: Str) -> Goal { :rings(Row.written(digits)) }

pub const challenges: List<Challenge> = [
  Challenge {
    title: "Look To",
    stage: 3,
    brief: "Three bells have six orders. Ring them all. Press 1 or 2 to swap a pair, then Enter.",
    goals: [:length(6)],
  },
  Challenge {
    title: "Upside Down",
    stage: 4,
    brief: "Turn the bells back to front and come home another way. Two pairs can swap at once.",
    goals: [rings("4321"), :length(8)],
  },
  Challenge {
    title: "Pop Goes the Weasel",
    stage: 5,
    brief: "The tune is only two changes away, but you can't come back the way you went.",
    goals: [rings("14235"), :length(5)],
  },
  Challenge {
    title: "Round and Round",
    stage: 5,
    brief: "The band can only remember two changes. Ring two, then press f to fold them.",
    goals: [:length(10), :by_hand_at_most(2)],
  },
  Challenge {
    title: "The New Volunteer",
    stage: 4,
    brief: "It's Ada's first evening on bell 1. Keep her near the front, through every row that allows it.",
    goals: [:keeps_to(1, 1, 2), :length(12)],
  },
  Challenge {
    title: "Wedding Bells",
    stage: 6,
    brief: "The bride wants Queens. Her nervous brother has bell 3, and the vicar has bell 6.",
    goals: [rings("135246"), :keeps_to(3, 2, 3), :keeps_to(6, 6, 6), :length(7)],
  },
  Challenge {
    title: "Learning to Hunt",
    stage: 5,
    brief: "Ada moves a place in every row, out to the back and in to the front, with two rows at each end.",
    goals: [:hunts(3), rings("14253"), :length(10)],
  },
  Challenge {
    title: "Three Times Three",
    stage: 6,
    brief: "Find three changes that pass through Tittums when they're rung three times.",
    goals: [rings("142536"), :length(9), :by_hand_at_most(3)],
  },
  Challenge {
    title: "The Royal Visit",
    stage: 6,
    brief: "Three fine rows, in any order, before the car reaches the gate.",
    goals: [rings("135246"), rings("531246"), rings("142536"), :length(11)],
  },
  Challenge {
    title: "Turn Again",
    stage: 8,
    brief: "Call Dick Whittington back to London on all eight bells, with a beginner on bell 1.",
    goals: [rings("12753468"), rings("13572468"), :keeps_to(1, 1, 1), :length(11)],
  },
  Challenge {
    title: "Plain Bob",
    stage: 4,
    brief: "Ring all 24 rows. Hunt, but make a different change just before home. Blocks can hold blocks.",
    goals: [:hunts(1), :length(24), :by_hand_at_most(4)],
  },
  Challenge {
    title: "The Extent",
    stage: 5,
    brief: "Ring all 120 rows. Plain Bob on five gives 40, so vary its last change, and fold again.",
    goals: [:hunts(1), :length(120), :by_hand_at_most(12)],
  },
]
