// The three shortcuts that a keeper knows.
import ./wheel { Hue }

pub table Reach | degrees: Hue {
  half          | 180
  quarter       | 90
  eighth        | 45
}

// Where the spec has a shortcut aim. Claims use this and not the table, so that they'd notice a
// slip in it.
pub spec fn rightful_aim(burrow: Hue, reach: Reach) -> Hue {
  match reach {
    :half => (burrow + 360 / 2) % 360
    :quarter => (burrow + 360 / 4) % 360
    :eighth => (burrow + 360 / 8) % 360
  }
}

pub fn Reach.aim_from(self, burrow: Hue) -> Hue {
  claim result == rightful_aim(burrow, self)

  wheel.turned(burrow, @degrees)
}

// Each end is where a burrow was when the keeper last heard. It may have retired since.
pub data Shortcuts { half: Hue, quarter: Hue, eighth: Hue }

pub fn Shortcuts.all_to(end: Hue) -> Shortcuts {
  Shortcuts { half: end, quarter: end, eighth: end }
}

pub spec fn Shortcuts.all_lead_to(self, end: Hue) -> Bool {
  @half == end and @quarter == end and @eighth == end
}

pub fn Shortcuts.end(self, reach: Reach) -> Hue {
  match reach {
    :half => @half
    :quarter => @quarter
    :eighth => @eighth
  }
}

pub fn Shortcuts.point(edit self, reach: Reach, end: Hue) {
  match reach {
    :half => @half = end
    :quarter => @quarter = end
    :eighth => @eighth = end
  }
}

pub fn Shortcuts.redirect(edit self, from: Hue, to: Hue) {
  for reach in Reach.all {
    if @end(reach) == from { @point(reach, to) }
  }
}
