import system { FakeDisk }
import ./picture { Color, Picture, origin }

with Fs, Disk, FileInfo, FileControl = FakeDisk.new()

// These have the same pixels in other shapes, or differ in one pixel or one byte.
table Sample | width: Int | pixels: [Color; 4] {
  square     | 2          | [1, 2, 3, 4]
  row        | 4          | [1, 2, 3, 4]
  column     | 1          | [1, 2, 3, 4]
  retouched  | 2          | [1, 2, 3, 5]
  blank      | 2          | [0, 0, 0, 0]
  wide       | 2          | [257, 2, 3, 4]
  stirred    | 2          | [404, 2, 3, 4]
}

type Form = plain | binary | cut_short | over_its_maximum

fn Sample.picture(self) -> Picture {
  Picture { width: @width, height: 4 / @width, pixels: @pixels[..] }
}

fn file_of(picture: Picture, form: Form) -> List<u8> {
  (size, largest) = ("{picture.width} {picture.height}", picture.pixels.max() else 0)
  var samples = List<u8>()
  for color in picture.pixels {
    if largest > 255 { samples.put_be16(color) } else { samples.push(u8(color)) }
  }

  match form {
    :plain => concat(["P2 {size} 999 ", picture.pixels.map(color => "{color}").join(" ")])
    :binary => concat(["P5 {size} {max(largest, 9)}\n", samples])
    :cut_short => concat(["P5 {size} {max(largest, 9)}\n", samples[1..]])
    :over_its_maximum => concat(["P5 {size} {Int(largest) - 1}\n", samples])
  }
}

test "each file is read as it is, whatever came before it" (files: List<(Sample, Form)>) {
  var reader = Reader.new(), previous: Sample? = none
  for (sample, form) in files {
    io.save("next.pgm", file_of(sample.picture(), form))
    if form is :cut_short | :over_its_maximum {
      expect reader.read("next.pgm") fails pgm.Damage(_)
      previous = none
      continue
    }

    is_repeat = reader.read("next.pgm")
    picture = reader.picture
    expect picture.crop(origin, picture.width, picture.height) == sample.picture()
    expect is_repeat == (previous == sample and form is :binary and not picture.is_wide())
    previous = sample
  }
}
