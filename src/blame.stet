// Which situations have lately ruled out a plan. The next plan is much like the last, and tends to
// fail in the same way, so those are tried first. This only affects the speed.

pub type Blame {
  ruled_out: Int,     // how many plans have been
  latest: List<Int>,  // the last of them that each site's loss ruled out, and then that no loss did
}

pub fn Blame.new(sites: Size) -> Blame { Blame { ruled_out: 0, latest: List.filled(sites + 1, 0) } }

pub fn Blame.add(edit self, lost: Size?) {
  @ruled_out += 1
  @latest[@position(lost)] = @ruled_out
}

pub fn Blame.likeliest_first(self, situations: [Size?]) -> List<Size?> {
  claim result.size == situations.size and every lost in situations { result.has(lost) }

  situations.sorted_by(lost => -@latest[@position(lost)])
}

fn Blame.position(self, lost: Size?) -> Int { lost else (@latest.size - 1) }
