// The last five minutes of counts, and of when a child did something, for the notebook to plot.
import ./census { Census }

pub const sample_seconds = 3
pub const most_samples = 100

// It begins at the second `from`, which is one sample before its first. `marks` are the seconds
// since then in which a deed was counted.
pub data Chart { samples: List<Census> = [], from: Size = 0, marks: List<Size> = [] }

pub fn Chart.mark(edit self, second: Size) {
  if @marks.last() != second { @marks.push(second) }
}

// It's told the count at every second, and keeps one every few.
pub fn Chart.observe(edit self, counted: Census, second: Size) {
  if second % sample_seconds == 0 { @samples.push(counted) }
  if @samples.size > most_samples {
    _ = @samples.remove(0)
    @from += sample_seconds
    @marks = @marks.filter(mark => mark >= @from)
  }
}
