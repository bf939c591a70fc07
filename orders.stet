// The orders that the C program is given, one for each round.

// How much of the proposed change to apply. Anything less than `full` is a temporary aid.
pub type Step = full | half | quarter | eighth | sixteenth

// Returns the share of the proposed change to apply, which is 1 for a full step.
export fn Step.fraction(self) -> F64 {
  claim (result == 1.0) == (self is :full)

  match self {
    :full => 1.0
    :half => 0.5
    :quarter => 0.25
    :eighth => 0.125
    :sixteenth => 0.0625
  }
}

// Names the answer that was saved for a point, by the round that produced it.
pub data SavedAnswer { point: Size, round: Int }

// A starting answer: the program's own first guess, or a neighboring shape's saved answer.
pub type Start = fresh_guess | neighbor(SavedAnswer)

pub type Action =
  | begin            // Load the start, for a point's first round.
  | carry_on         // Go on from the last round.
  | smaller_steps    // Go on from the last round, with a smaller step.
  | aids_off         // Go on from the last round with a full step, to see whether the answer holds.
  | restart          // Load the start, even if it's the last round's, since an attempt has failed.
  | second_approach  // Load the start, to look for a lower answer than the point has.

// Returns true if the round begins by loading the order's start, and false if it goes on from where
// the last round ended.
export fn Action.loads_start(self) -> Bool {
  claim result == (self is not :carry_on | :smaller_steps | :aids_off)

  self is :begin | :restart | :second_approach
}

// Permission for one round at one point. Rounds are numbered from 1 through the whole scan, and
// points from 0.
pub data Order { round: Int, point: Size, action: Action, start: Start, step: Step }

// Every order tries something new, apart from those that only go on with what's under way.
pub fn Action.is_remedy(self) -> Bool { self is not :carry_on | :aids_off }
