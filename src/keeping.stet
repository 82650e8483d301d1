// Works out how much of a job its weaver keeps when the rest is rebooked.
import ./cloth { Metres, SetName, shortest_cut }

// How much of one length a job has, which may be none, and the good metres that are made of that.
pub data Progress { metres: Metres, matching_set: SetName?, woven: Metres }
  where 0 <= woven <= metres

pub fn Progress.is_finished(self) -> Bool { @woven == @metres }

// `job` has all of the job's pieces, including this one.
pub fn kept_of(piece: Progress, job: [Progress]) -> Metres {
  // Nobody is credited with cloth that they didn't make, and a cut leaves no scrap on either side.
  // These claims write 5 and not `shortest_cut`, so that they also check the constant.
  claim 0 <= result <= piece.woven
  claim result == 0 or result == piece.metres or (result >= 5 and piece.metres - result >= 5)

  // A matching set is kept whole if all of it is finished, and is otherwise woven again.
  claim if piece.matching_set is not none and job.has(piece) {
    if every other in job {
      other.matching_set != piece.matching_set or other.woven == other.metres
    } {
      result == piece.metres
    } else {
      result == 0
    }
  }

  // Of any other piece, the weaver keeps as much as the first two claims allow.
  claim if piece.matching_set is none and piece.woven == piece.metres { result == piece.metres }
  claim every more: Metres {
    if piece.matching_set is none and result < more <= piece.woven {
      more < 5 or piece.metres - more < 5
    }
  }

  if piece.matching_set is not none
      and job.any(other => other.matching_set == piece.matching_set and not other.is_finished()) {
    return 0
  }

  if piece.is_finished() { return piece.metres }
  most = min(piece.woven, piece.metres - shortest_cut)
  if most < shortest_cut { 0 } else { most }
}
