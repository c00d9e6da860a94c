// Turns the sweep's spans into a PNG. Bands of rows are drawn on all cores and written as they're
// ready, so the whole picture is never in memory, and no row is ever spelled out as pixels.
import parallel
import ./deflate { Checksum, Packer, Part }
import ./frame { Frame, lines_per_row, samples_across }
import ./png { Color }
import ./scene { Scene, Tone }
import ./sweep { Boundary, Span, Sweep }

const rows_per_band = 32
const bands_per_batch = 64
const samples_per_pixel = samples_across * lines_per_row

table color(tone: Tone) -> Color {
  :ground      => [255, 255, 255]
  :border      => [46, 36, 30]
  :plaster     => [238, 222, 190]
  :inferred    => [126, 182, 214]
  :guessed     => [232, 150, 130]
  :lost_ground => [220, 220, 220]
  :rebuilt     => [150, 204, 140]
}

// Nearly every edge in the picture is an edge of a border. So the palette has each of these tones
// with every share of border that a pixel can have.
const light_tones: [Tone; 6] = [:ground, :plaster, :inferred, :guessed, :lost_ground, :rebuilt]
const tones_without_loss = 4
const shades = samples_per_pixel + 1

const palette = List.filled_by(light_tones.size * shades, palette_color)

fn palette_color(index: Int) -> Color {
  (light, dark, share) = (color(light_tones[index / shades]), color(:border), index % shades)
  var mixed: Color = [0; 3]
  for channel in 0..3 {
    total = Int(dark[channel]) * share + Int(light[channel]) * (samples_per_pixel - share)
    mixed[channel] = u8((total + samples_per_pixel / 2) / samples_per_pixel)
  }

  mixed
}

// How many of a pixel's samples have each tone.
type Tally = [Int; 7]

inline fn palette_index(tally: Tally, tones: Int) -> u8 {
  var commonest = 0
  for index in 1..tones {
    if tally[Int(light_tones[index])] > tally[Int(light_tones[commonest])] { commonest = index }
  }

  u8(commonest * shades + tally[Int(Tone.border)])
}

pub type Picture { scene: Scene, pub readonly frame: Frame, boundaries: List<Boundary> }

pub fn Picture.of(take scene: Scene, frame: Frame) -> Picture {
  boundaries = sweep.boundaries(scene, frame)
  Picture { scene, frame, boundaries }
}

// Passes `add` a PNG of the rows `first..end`, a piece at a time.
pub fn Picture.write<E>(self, first: Int, end: Int, add: fn([u8]) fails E) {
  require 0 <= first < end <= @frame.height

  tones = if @scene.losses.is_empty() { tones_without_loss } else { light_tones.size }
  add(png.header(@frame.width, end - first, @frame.pixels_per_meter, palette[..tones * shades]))
  var checksum = Checksum.new()
  for batch_first in first..end by rows_per_band * bands_per_batch {
    batch_end = min(batch_first + rows_per_band * bands_per_batch, end)
    crossed = sweep.within(@boundaries, batch_first * lines_per_row, batch_end * lines_per_row)
    parts = parallel.filled_by((batch_end - batch_first).ceil_div(rows_per_band), band => {
      band_first = batch_first + band * rows_per_band
      @draw_band(crossed, band_first, min(band_first + rows_per_band, batch_end))
    })

    for part in parts {
      add(part.bytes)
      checksum.extend(part.checksum)
    }
  }

  add(png.trailer(checksum))
}

fn Picture.draw_band(self, boundaries: [Boundary], first: Int, end: Int) -> Part {
  crossed = sweep.within(boundaries, first * lines_per_row, end * lines_per_row)
  var sweeper = Sweep.new(@scene, @frame, crossed, first * lines_per_row)
  var lines = List.filled(lines_per_row, List<Span>()), packer = Packer.new()
  for _ in first..end {
    for edit spans in lines { sweeper.next_line(@frame.width * samples_across, edit spans) }
    png.start_row(edit packer)

    // Each call is compiled for its own number of tones, so that only a loss pays for the last two.
    if @scene.losses.is_empty() {
      blend_row(lines, @frame.width, tones_without_loss, edit packer)
    } else {
      blend_row(lines, @frame.width, light_tones.size, edit packer)
    }
  }

  png.band(packer)
}

// Works out one pixel, and repeats it for as long as none of the row's lines changes.
inline fn blend_row(lines: [List<Span>], width: Int, tones: Int, edit packer: Packer) {
  var cursors = [0; lines_per_row], x = 0
  while x < width {
    (left, right) = (x * samples_across, (x + 1) * samples_across)
    var tally: Tally = [0; 7], first_change = width * samples_across
    for line in 0..lines_per_row {
      spans = lines[line][..]
      var at = cursors[line], column = left
      while spans[at].end <= left { at += 1 }
      first_change = min(first_change, spans[at].end)
      while spans[at].end < right {
        tally[Int(spans[at].tone)] += spans[at].end - column
        column = spans[at].end
        at += 1
      }

      tally[Int(spans[at].tone)] += right - column
      cursors[line] = at
    }

    run_end = max(first_change / samples_across, x + 1)
    packer.add_run(palette_index(tally, tones), run_end - x)
    x = run_end
  }
}
