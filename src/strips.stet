// Cuts the picture into strips that fit a plotter's roll.

// The rows `first..end`.
pub data Strip { first: Int, end: Int }

pub fn cut(height: Size, max_rows: Size) -> List<Strip> {
  require height > 0, max_rows > 0

  // The strips lie edge to edge, from the picture's top to its bottom.
  claim result.size > 0 and result[0].first == 0 and result[result.size - 1].end == height
  claim every index in 1..result.size { result[index - 1].end == result[index].first }

  // Each has something on it, and fits the roll.
  claim every strip in result { 0 < strip.end - strip.first <= max_rows }

  List.filled_by(height.ceil_div(max_rows), index => {
    Strip { first: index * max_rows, end: min((index + 1) * max_rows, height) }
  })
}

// The names sort in order, and say how many there should be.
pub fn file_name(index: Int, count: Int) -> Text {
  "strip-{(index + 1).zero_pad("{count}".size)}-of-{count}.png"
}

expect cut(10, 4).map(strip => strip.end) == [4, 8, 10]
expect cut(8, 4).size == 2 and cut(3, 4).size == 1
expect file_name(2, 12) == "strip-03-of-12.png"
