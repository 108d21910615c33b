// A rate that was counted in a batch. Another batch would give a slightly different one.
import ./outcome { Tally }

pub data Estimate { count: Int, out_of: Int } where 0 <= count <= out_of and out_of > 0

pub fn Estimate.percent(self) -> F64 { 100.0 * F64(@count) / F64(@out_of) }

// Rounds in whole numbers, so that a half always goes up.
pub fn Estimate.text(self) -> Text {
  tenths = (2000 * @count + @out_of) / (2 * @out_of)
  "{tenths / 10}.{tenths % 10}%"
}

// Wilson's 95% interval, in percent. Unlike the usual one, it holds up for a rate near zero.
pub fn Estimate.interval(self) -> (F64, F64) {
  (z, count, total) = (1.96, F64(@count), F64(@out_of))
  center = count + z * z / 2.0
  margin = z * (count * (total - count) / total + z * z / 4.0).sqrt()
  scale = 100.0 / (total + z * z)
  (max(0.0, (center - margin) * scale), (center + margin) * scale)
}

pub fn Estimate.interval_text(self) -> Text {
  (low, high) = @interval()
  "{low.to_fixed(1)} to {high.to_fixed(1)}%"
}

pub fn win_rate(counted: Tally) -> Estimate {
  Estimate { count: counted.wins(), out_of: counted.total() }
}
