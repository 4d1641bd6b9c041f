// Finds where an attempt slipped away.
import json { Json }
import ./database { Verdict }

// Each is a number of moves from the start, and stands for the position after that many.
pub data TurningPoints {
  last_winnable: Size?,
  // Exploring from here settles whether the move that led to it lost the game.
  first_unknown: Size?,
  first_lost: Size?,
}

// `verdicts` has the start's, and then the one after each move.
pub fn turning_points(verdicts: [Verdict]) -> TurningPoints {
  claim if result.last_winnable is some(at) { verdicts.get(at) is some(:winnable) }
  claim every at, verdict in verdicts {
    if verdict is :winnable { result.last_winnable is some(last) and at <= last }
  }

  claim is_first(verdicts, :unknown, result.first_unknown)
  claim is_first(verdicts, :lost, result.first_lost)

  TurningPoints {
    last_winnable: verdicts.find_last_where(verdict => verdict is :winnable),
    first_unknown: verdicts.find(:unknown),
    first_lost: verdicts.find(:lost),
  }
}

// `found` is the first place that has the verdict, and is none only if no place has it.
spec fn is_first(verdicts: [Verdict], wanted: Verdict, found: Size?) -> Bool {
  at = found else return not verdicts.has(wanted)
  verdicts.get(at) == some(wanted) and not verdicts[..at].has(wanted)
}

// Returns the number of the move that lost, counting from 1. No move is blamed while an unknown
// position lies between the winnable ones and the lost.
pub fn losing_move(verdicts: [Verdict]) -> Size? {
  // A move is never blamed unless the game could be won just before it, and not after it.
  claim if result is some(number) {
    verdicts.get(number - 1) is some(:winnable) and verdicts.get(number) is some(:lost)
  }

  claim if result is none {
    every number in 1..verdicts.size {
      not (verdicts[number - 1] is :winnable and verdicts[number] is :lost)
    }
  }

  for number in 1..verdicts.size {
    if verdicts[number - 1] is :winnable and verdicts[number] is :lost { return number }
  }

  none
}

expect losing_move([:winnable, :winnable, :lost, :lost]) == 2
expect losing_move([:winnable, :unknown, :lost]) is none
expect losing_move([:lost, :lost]) is none
expect losing_move([]) is none

pub type Outcome = won | still_winnable | slipped | never_winnable | unsettled
pub Outcome is Json

// Sums up an attempt. `verdicts` has the start's, and then the one after each move.
pub fn outcome(verdicts: [Verdict], ends_at_win: Bool) -> Outcome {
  claim (result is :won) == ends_at_win

  // Each of the others is given exactly when it's true, so no attempt fits two of them, or none.
  claim if not ends_at_win and not verdicts.is_empty() and never_improves(verdicts) {
    (result is :still_winnable) == (verdicts.last() is some(:winnable))
      and (result is :slipped) == (losing_move(verdicts) is not none)
      and (result is :never_winnable) == (verdicts.first() is some(:lost))
      and (result is :unsettled) == verdicts.has(:unknown)
  }

  if ends_at_win { return :won }
  if verdicts.has(:unknown) { return :unsettled }
  if verdicts.last() is some(:winnable) { return :still_winnable }
  if verdicts.first() is some(:lost) { :never_winnable } else { :slipped }
}

// That's so of any attempt, by `affected.no_move_improves_a_verdict`.
pub spec fn never_improves(verdicts: [Verdict]) -> Bool {
  every at, later in verdicts {
    every earlier in verdicts[..at] { earlier is :winnable or later == earlier or later is :lost }
  }
}

expect outcome([:winnable, :winnable], ends_at_win: true) == :won
expect outcome([:winnable, :winnable], ends_at_win: false) == :still_winnable
expect outcome([:winnable, :lost], ends_at_win: false) == :slipped
expect outcome([:lost, :lost], ends_at_win: false) == :never_winnable
expect outcome([:winnable, :unknown, :lost], ends_at_win: false) == :unsettled
