// Times as plain numbers. Each is a Moment's microseconds, or else one of these two.

pub const before_all = -(1 << 60)
pub const after_all = 1 << 60

pub fn moment_at(micros: Int) -> Moment {
  claim result.micros() == micros

  Moment.checked_from_micros(micros) else panic("it's the time of a record")
}
