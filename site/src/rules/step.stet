// What a sequence is made of.
import ./changes { MakesCut }
import ./job { Cut, PartCount }

// One cut on one part. Parts are numbered from 1. The cut is shared, since steps are copied often.
pub data Step { cut: Frozen<Cut>, part: PartCount }

pub Step is MakesCut {
  fn cut_made(self) -> read Cut { @cut.value }
}
