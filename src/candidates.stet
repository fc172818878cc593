// The colors that the search offers to the palette. A photograph has too many to try them all.
import ./job { Job }
import ./picture { Color, Picture, channels, rgb }
import ./screen { Screen }

// Returns the colors for one round, given the best screen so far.
pub fn offers(job: Job, screen: Screen) -> List<Color> {
  if job.gamut.few_colors() is some(all) { return all }
  blends = averages(job.picture.pixels, screen.entries()).map(average => average.color)
  var colors = job.gamut.nearest(blends + cell_averages(job.picture))

  // An entry's average often rounds back to the entry, even when some tiles need the next level.
  if job.gamut is :bits(bits) {
    for color in screen.palette { colors.append(bits.neighbors(color)) }
  }

  colors
}

// Cuts the cube of all colors into 8 by 8 by 8 cells, and returns the average of the pixels in
// each. These let the palette jump to a part of the picture that it has neglected.
fn cell_averages(original: Picture) -> List<Color> {
  cells = original.pixels.map(color => {
    [red, green, blue] = channels(color)
    Int(red) / 32 * 64 + Int(green) / 32 * 8 + Int(blue) / 32
  })

  averages(original.pixels, cells).map(average => average.color)
}

pub data Average { group: Int, color: Color }
data Total { count: Int = 0, sums: [Int; 3] = [0; 3] }

// `groups` has a number for each color. Returns each group's average, with the largest group first.
pub fn averages(colors: [Color], groups: [Int]) -> List<Average> {
  require colors.size == groups.size

  var totals = Map<Int, Total>()
  for at, color in colors {
    edit total = totals.get_or_insert(groups[at], Total {})
    total.count += 1
    for channel, value in channels(color) { total.sums[channel] += value }
  }

  largest_first = totals.entry_list().sorted_by(entry => -entry.value.count)
  largest_first.map(entry => Average { group: entry.key, color: entry.value.average() })
}

fn Total.average(self) -> Color {
  rounded = @sums.map(sum => u8((sum + @count / 2) / @count))
  rgb(rounded[0], rounded[1], rounded[2])
}

expect averages([0x0000ff, 0x102030, 0x112232], [7, 3, 3])
  == [Average { group: 3, color: 0x112131 }, Average { group: 7, color: 0x0000ff }]

expect cell_averages(Picture { width: 3, height: 1, pixels: [0x200000, 0x1f0000, 0x010000] })
  == [0x100000, 0x200000]
